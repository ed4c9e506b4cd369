// How areas, years and stands are put into words, both on the page and in the server's refusals.
import ./plan { Hectares, Plan, Terms }

// As in "4.0 ha" or "4.25 ha". It's never rounded, so an area over the limit never looks equal to
// it.
pub fn hectares(area: Hectares) -> Text {
  digits = area.text()
  "{digits.strip_suffix("0") else digits} ha"
}

pub fn years(first: Int, last: Int) -> Text {
  if first == last { "{first}" } else { "{first}–{last}" }
}

pub fn terms_text(terms: Terms) -> Text {
  regrowth = terms.regrowth_years.with_noun("year", "years")
  "clearings of up to {hectares(terms.largest_clearing)}, and {regrowth} to grow back"
}

// As in "Aino, Eero and Liisa".
pub fn listed(items: [Text]) -> Text {
  last = items.last() else return ""
  if items.size == 1 { last } else { "{items[..items.size - 1].join(", ")} and {last}" }
}

// As in "stand 4" or "stands 4, 7 and 12".
pub fn stands(plan: Plan, ids: [Int]) -> Text {
  numbers = plan.in_order(ids).filter_map(id => plan.stands.get(id)?.number)
  "{if numbers.size == 1 { "stand" } else { "stands" }} {listed(numbers)}"
}
