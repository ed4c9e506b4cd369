// A plan's clearings over the years to come.
import ../../share/clearings { Clearing }
import ../../share/plan { Hectares }
import ../../share/shown_forest { ShownForest }

// A year's clearings, largest first.
pub data PlanYear { key year: Int, clearings: List<Clearing> }

const fewest_years = 20

// Every year from this one until the last cut has grown back. There are none until there are terms.
pub fn years(forest: ShownForest) -> List<PlanYear> {
  regrowth = forest.terms?.regrowth_years else return []
  cuts = forest.plan.stands.values().flat_map(stand => [stand.felled else 0, stand.planned else 0])
  count = max(fewest_years, (cuts.max() else 0) + regrowth + 1 - forest.this_year)
  List.filled_by(count, i => {
    year = forest.this_year + i
    PlanYear { year, clearings: clearings.in_year(forest.plan, year, regrowth) }
  })
}

// A run of years in which the same stands make up a clearing.
pub data Spell { first_year: Int, last_year: Int, stand_ids: List<Int>, area: Hectares }

// They're in the order that they begin.
pub fn spells(all_years: [PlanYear]) -> List<Spell> {
  var found = List<Spell>(), latest = Map<List<Int>, Int>()
  for clearing in all_years.flat_map(it => it.clearings) {
    (year, stand_ids) = (clearing.year, clearing.stand_ids.sorted())
    if latest.get(stand_ids) is some(at) and found[at].last_year == year - 1 {
      found[at].last_year = year
    } else {
      latest[stand_ids] = found.size
      found.push(Spell { first_year: year, last_year: year, stand_ids, area: clearing.area })
    }
  }

  found
}
