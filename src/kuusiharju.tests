// A forest of a realistic size, for the tests of what the page shows, and for screenshots.
import /share/plan { Area, Spot, Terms, Trees, Year }
import /share/survey { Survey }
import ./stands
import ./village { Village, village }

// Each row has a stand's area, its trees, its spot, and the earlier stands that it touches. Stands
// 1 to 5 are Aino's, 6 to 10 are Eero's, and 11 to 14 are Liisa's.
const rows: List<(Area, Trees, (Int, Int), List<Int>)> = [
  (2.1, :pine, (0, 0), []),
  (1.4, :spruce, (130, 60), [1]),
  (1.8, :mixed, (110, -95), [1, 2]),
  (0.9, :birch, (-15, -135), [1, 3]),
  (2.6, :spruce, (60, -240), [3, 4]),
  (2.3, :pine, (265, 0), [2, 3]),
  (1.2, :birch, (235, -150), [3, 6]),
  (1.7, :spruce, (215, -275), [5, 7]),
  (3.1, :mixed, (385, -120), [6, 7]),
  (1.5, :pine, (355, -290), [7, 8, 9]),
  (1.9, :spruce, (420, 65), [6, 9]),
  (2.4, :pine, (565, -20), [9, 11]),
  (1.1, :birch, (545, -170), [9, 12]),
  (2.8, :spruce, (520, -300), [10, 13]),
]

// The limit is 4 ha, for 8 years. Stand 4 was felled in 2023. The planned cuts are 3 in 2029, 7 in
// 2032, 12 in 2028, 13 in 2033, 10 in 2040 and 1 in 2042.
pub fn kuusiharju() -> Village {
  here = village()
  owners = here.forest().owners
  for i, (area, trees, (east, north), neighbors) in rows {
    (number, owner_id, spot) = ("{i + 1}", owners[i / 5].id, Spot { east, north })
    _ = here.sanna.send(Server.stands.add(here.id, Survey {
      number,
      owner_id,
      area,
      trees,
      spot,
      neighbors,
    }))
  }

  here.correct(4, it => it.felled = 2023)
  here.agree_on(Terms { largest_clearing: 4.0, regrowth_years: 8 })
  for (id, year) in [(3, 2029), (1, 2042)] { here.aino.send(here.choosing(id, Year(year))) }
  for (id, year) in [(7, 2032), (10, 2040)] { here.eero.send(here.choosing(id, Year(year))) }
  for (id, year) in [(12, 2028), (13, 2033)] { here.liisa.send(here.choosing(id, Year(year))) }
  here
}
