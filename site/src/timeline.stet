// A bar for each year, which shows its largest clearing against the limit, and whose stands make it
// up. Pressing one shows that year on the map.
import ../../share/clearings { Clearing }
import ../../share/plan { Hectares }
import ../../share/shown_forest { ShownForest }
import ../../share/wording
import ./outlook { PlanYear }

pub view Timeline(
  forest: ShownForest,
  limit: Hectares,
  years: List<PlanYear>,
  shown: Int,
  on.show: Int,
) {
  live tallest = years.filter_map(it => it.clearings.first()?.area.units).max() else 0
  live top = max(@tallest, limit.units) * 11 / 10
  live years_between_ticks = if years.size > 32 { 10 } else { 5 }

  fn step(by: Int) {
    if not years.any(it => it.year == shown + by) { return }
    Window.focus("year-{shown + by}")
    on.show(shown + by)
  }

  <div
    class="timeline"
    role="group"
    aria-label="The largest clearing in each year"
    on.keydown.left={step(-1)}
    on.keydown.right={step(1)}
  >
    for PlanYear { year, clearings } in years key year {
      largest: read Clearing? = clearings.first()
      <button
        id="year-{year}"
        class="plain year"
        class.over={forest.is_over_limit(largest?.area else 0)}
        aria-label={summary(forest, year, largest)}
        title={summary(forest, year, largest)}
        aria-pressed={year == shown}
        tabindex={if year == shown { 0 } else { -1 }}
        on.click={on.show(year)}
      >
        <span class="bar">
          for id in largest?.stand_ids else [] {
            stand = forest.plan.stands.get(id) else continue
            <span
              class="part owner-{forest.owner_color(stand.owner_id)}"
              style.height="{percent(stand.area, @top)}%"
            ></span>
          }
        </span>
        <span class="tick">
          if year == shown
              or (year % @years_between_ticks == 0 and (year - shown).abs() > years.size / 12) {
            "{year}"
          }
        </span>
      </button>
    }
    <div class="scale" aria-hidden="true">
      <div class="limit" style.bottom="{percent(limit, @top)}%">
        "Limit {wording.hectares(limit)}"
      </div>
    </div>
  </div>
}

fn percent(area: Hectares, top: Int) -> F64 { (100.0 * F64(area.units) / F64(top)).round_to(1) }

fn summary(forest: ShownForest, year: Int, largest: read Clearing?) -> Text {
  area = largest?.area else return "{year}: no clearings"
  verdict = if forest.is_over_limit(area) { ", over the limit" } else { "" }
  "{year}: largest clearing {wording.hectares(area)}{verdict}"
}
