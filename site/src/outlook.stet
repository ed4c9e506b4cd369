// A plan's clearings over the years to come.
import ../../share/clearings { Clearing }
import ../../share/shown_forest { ShownForest }

// A year's clearings, largest first.
pub data PlanYear { key year: Int, clearings: List<Clearing> }

const fewest_years = 20

// Every year from this one until the last cut has grown back. There are none until there are terms.
pub fn years(forest: ShownForest) -> List<PlanYear> {
  regrowth = forest.terms?.regrowth_years else return []
  cuts = forest.plan.stands.values().flat_map(stand => [stand.felled else 0, stand.planned else 0])
  count = max(fewest_years, (cuts.max() else 0) + regrowth + 1 - forest.this_year)
  List.filled_by(count, i => {
    year = forest.this_year + i
    PlanYear { year, clearings: clearings.in_year(forest.plan, year, regrowth) }
  })
}
