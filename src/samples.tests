// The small forests that scenes start from, in 2027. kuusiharju.tests has a larger one.
import /share/plan { Terms, Year }
import ./village { Village, village }

pub const five_years = Terms { largest_clearing: 4.0, regrowth_years: 5 }
pub const ten_years = Terms { largest_clearing: 4.0, regrowth_years: 10 }

// Aino's stand 1, of 3 ha, touches Eero's stand 2, of 2 ha. Neither has a year.
pub fn two_neighbors(terms: Terms) -> Village {
  here = village()
  _ = here.add_stand(here.aino_id, 3.0)
  _ = here.add_stand(here.eero_id, 2.0, neighbors: [1])
  here.agree_on(terms)
  here
}

// ## Those two stands, with ten years to grow back

// Stand 1 is planned for this year.
pub fn due_this_year() -> Village {
  here = two_neighbors(ten_years)
  here.aino.send(here.choosing(1, 2027))
  here
}

// Aino has moved that cut to 2028, which begins in a minute.
pub fn due_in_a_minute() -> Village {
  var here = due_this_year()
  here.aino.send(here.choosing(1, 2028, unmade_cut: 2027))
  here.go_to_new_years_eve()
  here
}

// Aino has marked this year's cut as made, and planned the next for 2070.
pub fn made_and_planned_again() -> Village {
  here = due_this_year()
  here.aino.send(here.marking(1))
  here.aino.send(here.choosing(1, 2070))
  here
}

// Stand 2 also touches Liisa's stand 3, of 3 ha, and stand 1 is planned for 2036.
pub fn three_neighbors() -> Village {
  here = two_neighbors(ten_years)
  _ = here.add_stand(here.liisa_id, 3.0, neighbors: [2])
  here.aino.send(here.choosing(1, 2036))
  here
}

// Two joint moves that fit there.
pub const the_move: List<(Int, Int)> = [(2, 2028), (1, 2038)]
pub const all_three: List<(Int, Int)> = [(2, 2028), (1, 2038), (3, 2038)]

// ## A stand to split

// Eero's stand 2, of 6 ha of spruce, lies between Aino's stand 1 and Liisa's stand 3, of 2 ha each.
pub fn large_stand() -> Village {
  here = village()
  _ = here.add_stand(here.aino_id, 2.0)
  _ = here.add_stand(here.eero_id, 6.0, neighbors: [1])
  _ = here.add_stand(here.liisa_id, 2.0, neighbors: [2])
  here.correct(2, it => it.trees = :spruce)
  here.agree_on(ten_years)
  here
}

// Stand 2 is only 4 ha, and Eero has planned it.
pub fn planned_stand(year: Year) -> Village {
  here = large_stand()
  here.correct(2, it => it.area = 4.0)
  here.eero.send(here.choosing(2, year))
  here
}
