// How areas, years and stands are put into words, both on the page and in the server's refusals.
import ./breaches { BrokenCuts }
import ./joint { Shifts }
import ./limit { Objection }
import ./plan { Hectares, Plan, Terms, Year, years_ahead }
import ./shown_forest { Owner }

// As in "4.0 ha" or "4.25 ha". It's never rounded, so an area over the limit never looks equal to
// it.
pub fn hectares(area: Hectares) -> Text {
  digits = area.text()
  "{digits.strip_suffix("0") else digits} ha"
}

pub fn years(first: Int, last: Int) -> Text {
  if first == last { "{first}" } else { "{first}–{last}" }
}

pub fn terms_text(terms: Terms) -> Text {
  regrowth = terms.regrowth_years.with_noun("year", "years")
  "clearings of up to {hectares(terms.largest_clearing)}, and {regrowth} to grow back"
}

// As in "Aino, Eero and Liisa".
pub fn listed(items: [Text]) -> Text {
  last = items.last() else return ""
  if items.size == 1 { last } else { "{items[..items.size - 1].join(", ")} and {last}" }
}

// As in "stand 4" or "stands 4, 7 and 12".
pub fn stands(plan: Plan, ids: [Int]) -> Text {
  numbers = plan.numbers(ids)
  "{if numbers.size == 1 { "stand" } else { "stands" }} {listed(numbers)}"
}

// As in "stand 4 (Aino) and stands 7 and 12 (Eero)".
pub fn stands_by_owner(plan: Plan, owners: [Owner], ids: [Int]) -> Text {
  listed(owners.filter_map(owner => {
    theirs = ids.filter(id => plan.stands.get(id)?.owner_id == owner.id)
    if theirs.is_empty() { none } else { "{stands(plan, theirs)} ({owner.name})" }
  }))
}

pub fn objection(plan: Plan, terms: Terms, owners: [Owner], id: Int, reason: Objection) -> Text {
  stand = plan.stands[id]
  largest = hectares(terms.largest_clearing)
  match reason {
    :has_passed => "That year has passed."
    :too_far_ahead => "The plan only looks {years_ahead} years ahead."
    :still_open(until) => "Stand {stand.number} is still growing back until the end of {until}."
    :too_large(_) if stand.area > terms.largest_clearing => "Stand {stand.number} is {hectares(stand.area)} by itself, and the limit is {largest}. Ask the surveyor to split it."
    :too_large(clearing) => {
      others = stands_by_owner(plan, owners, clearing.stand_ids.filter(other => other != id))
      "In {clearing.year}, stand {stand.number} would join {others} in one clearing of {hectares(clearing.area)}. The limit is {largest}."
    }
  }
}

// Why a joint move can't give the stand `id` that year.
pub fn misfit(
  plan: Plan,
  terms: Terms,
  owners: [Owner],
  id: Int,
  year: Year,
  reason: Objection,
) -> Text {
  "{year} doesn't fit {stands(plan, [id])}. {objection(plan, terms, owners, id, reason)}"
}

// As in "stand 1 from 2036 to 2038 and stand 2 to 2028".
pub fn shifts(plan: Plan, moved: Shifts) -> Text {
  listed(plan.in_order(moved.keys()).map(id => {
    from = if moved[id].from is some(year) { " from {year}" } else { "" }
    "{stands(plan, [id])}{from} to {moved[id].to}"
  }))
}

// What a survey would do to the planned cuts, with no full stop, or none if it does them no harm.
// `name` puts a list of stands into words.
pub fn survey_warning(broken: BrokenCuts, name: fn([Int]) -> Text) -> Text? {
  claim (result is none) == broken.is_empty()

  if broken.is_empty() { return none }
  BrokenCuts { over, further_over, too_soon } = broken
  var harms = List<Text>()
  if not over.is_empty() {
    harms.push("puts what's planned for {name(over)} over the limit")
  }

  if not further_over.is_empty() {
    harms.push("puts what's planned for {name(further_over)} further over the limit")
  }

  if not too_soon.is_empty() {
    harms.push("leaves {name(too_soon)} planned for a year before it has grown back")
  }

  "This {harms.join(", and ")}"
}

pub fn offer(nearest: Year?) -> Text {
  year = nearest else return "No year fits as things stand."
  "The nearest year that fits is {year}."
}
