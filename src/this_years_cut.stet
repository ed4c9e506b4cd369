// A cut that's planned for this year may have been made already, and then it has to stay in the
// plan. So a change that would drop it is refused, unless its sender confirms that it hasn't been
// made. They do that with `unmade_cut`, which names the year, so that it can't outlast a New Year.
import calls
import /share/joint { Shifts }
import /share/plan { Plan, Stand, Year, drops_cut }

// How a change drops this year's cut.
pub type Way =
  | replanned      // Its owner moves it or withdraws it.
  | sold_planned   // The stand changes hands, and so loses its planned year.
  | sold_recorded  // The sale takes away a felling that's on record, and isn't the planned cut.

// The cuts that a change drops, which its sender has confirmed weren't made. Usually there are
// none.
pub data UnmadeCuts { year: Year, stand_ids: List<Int> = [], way: Way = :replanned }

// For a change that turns `was` into the stand `id`, which is then `now`. A new stand was none, and
// a part that's split off was its whole stand.
pub fn check_stand(
  id: Int,
  was: Stand?,
  now: Stand?,
  this_year: Year,
  unmade_cut: Year?,
) -> UnmadeCuts {
  (some(before), some(after)) = (was, now) else return UnmadeCuts { year: this_year }
  if not drops_cut(before, after, this_year) { return UnmadeCuts { year: this_year } }
  way: Way = if after.owner_id == before.owner_id {
    :replanned
  } else if before.planned == this_year {
    :sold_planned
  } else {
    :sold_recorded
  }

  check_confirmed(before, way, this_year, unmade_cut)
  UnmadeCuts { year: this_year, stand_ids: [id], way }
}

// For an owner's agreement to a joint move, in which one answer covers all of their own stands.
pub fn check_move(
  current: Plan,
  shifts: Shifts,
  owner_id: Str,
  this_year: Year,
  unmade_cut: Year?,
) -> UnmadeCuts {
  claim if succeeds {
    identical(result.stand_ids, joint.due_cuts(shifts, owner_id, this_year))
  }

  stand_ids = joint.due_cuts(shifts, owner_id, this_year)
  if stand_ids.first() is some(id) {
    check_confirmed(current.stands[id], :replanned, this_year, unmade_cut)
  }

  UnmadeCuts { year: this_year, stand_ids }
}

// The page knows this refusal by its code, and then asks whether the cut has been made.
fn check_confirmed(stand: Stand, way: Way, this_year: Year, unmade_cut: Year?) {
  if unmade_cut == this_year { return }
  message = match way {
    :replanned => "Stand {stand.number} is planned for this year, {this_year}. Mark that cut as made, or confirm that it hasn't been made."
    :sold_planned => "Stand {stand.number} is planned for this year. Record it as felled in {this_year}, or confirm that the cut hasn't been made."
    :sold_recorded => "Stand {stand.number} is recorded as felled in {this_year}. Keep that, or confirm that the cut hasn't been made."
  }

  fail calls.invalid(message).with_code("cut_may_be_made")
}
