// What the logbook says of each change. An entry follows its author's name, and has no full stop.
// Wherever one is given the plan or the forest, that's as the change leaves it.
import /share/breaches { BrokenCuts }
import /share/joint { JointMove }
import /share/plan { Plan, Stand, Terms, Year }
import /share/shown_forest { Proposal }
import /share/survey { Survey }
import /share/wording
import ./account
import ./forest { Forest }
import ./state { State }
import ./this_years_cut { UnmadeCuts }

// ## The forest and its owners

pub const started_forest = "started the forest"

pub fn renamed_forest(name: Str) -> Text { "renamed the forest {name}" }

pub fn handed_over(name: Str, email: Str) -> Text { "handed the forest over to {name} ({email})" }

pub fn added_owner(name: Str) -> Text { "added {name} as an owner" }

pub fn removed_owner(name: Str) -> Text { "removed {name} as an owner" }

// ## Stands
// These spell out each change that can affect a clearing, since the owners rely on those.

pub fn recorded_stand(db: State, current: Plan, details: Survey, broken: BrokenCuts) -> Text {
  (area, owner) = (wording.hectares(details.area), account.name_of(db, details.owner_id))
  var text = "recorded stand {details.number}, of {area}, as {owner}'s"
  var facts = List<Text>()
  if details.felled is some(year) { facts.push("last felled in {year}") }
  touched = current.stands.keys().filter(id => details.neighbors.has(id))
  if not touched.is_empty() { facts.push("touches {wording.stands(current, touched)}") }
  if not facts.is_empty() { text.add(": {facts.join(", ")}") }
  with_harm(text, current, broken)
}

// `planned` is the cut that was still to come before the correction.
pub fn corrected_stand(
  db: State,
  current: Plan,
  was: Survey,
  now: Survey,
  planned: Year?,
  broken: BrokenCuts,
  unmade: UnmadeCuts,
) -> Text {
  var changes = List<Text>()
  if now.number != was.number { changes.push("now number {now.number}") }
  if now.owner_id != was.owner_id {
    changes.push("now {account.name_of(db, now.owner_id)}'s")
    if planned is some(year) and year != now.felled { changes.push("no longer planned for {year}") }
  }

  if now.area != was.area {
    changes.push("{wording.hectares(was.area)} to {wording.hectares(now.area)}")
  }

  if now.felled != was.felled {
    changes.push(if now.felled is some(year) { "last felled in {year}" } else { "not felled" })
  }

  gained = current.stands.keys().filter(id => now.neighbors.has(id) and not was.neighbors.has(id))
  lost = was.neighbors.filter(id => not now.neighbors.has(id))
  if not gained.is_empty() { changes.push("touches {wording.stands(current, gained)}") }
  if not lost.is_empty() {
    changes.push("no longer touches {wording.stands(current, lost)}")
  }

  if changes.is_empty() { changes.push("its trees or its place on the map") }
  text = "corrected stand {was.number}: {changes.join(", ")}"
  with_unmade(with_harm(text, current, broken), unmade)
}

pub fn split_stand(
  db: State,
  current: Plan,
  whole: Stand,
  stand_id: Int,
  part_id: Int,
  unmade: UnmadeCuts,
) -> Text {
  parts = [stand_id, part_id].map(id => {
    Stand { number, owner_id, area, .. } = current.stands[id]
    (owner, touched) =
      (account.name_of(db, owner_id), wording.stands(current, current.neighbors(id)))
    "Stand {number}, of {wording.hectares(area)}, is {owner}'s and touches {touched}"
  })

  var text = "split stand {whole.number} in two. {parts.join(". ")}"
  if whole.cut_to_come() is some(year) and current.stands[part_id].planned is none {
    text.add(". That part is no longer planned for {year}")
  }

  with_unmade(text, unmade)
}

pub fn removed_stand(stand: Stand) -> Text {
  year = stand.cut_to_come() else return "removed stand {stand.number}"
  "removed stand {stand.number}, which was planned for {year}"
}

// ## Years

pub fn chose_year(was: Stand, year: Year, unmade: UnmadeCuts) -> Text {
  text = match was.cut_to_come() {
    some(earlier) if earlier != year => "moved stand {was.number} from {earlier} to {year}"
    else => "planned stand {was.number} for {year}"
  }

  with_unmade(text, unmade)
}

pub fn withdrew_year(was: Stand, year: Year, unmade: UnmadeCuts) -> Text {
  with_unmade("withdrew {year} as the year for stand {was.number}", unmade)
}

pub fn marked_cut(was: Stand, year: Year) -> Text {
  "marked the cut of stand {was.number} in {year} as made"
}

// ## Terms

pub fn proposed_terms(saved: Forest, terms: Terms) -> Text { about_terms("proposed", saved, terms) }

pub fn agreed_to_terms(saved: Forest, terms: Terms) -> Text {
  about_terms("agreed to", saved, terms)
}

pub fn ended_proposal(saved: Forest, proposal: Proposal, author_id: Str) -> Text {
  verb = if proposal.proposer_id == author_id { "withdrew" } else { "turned down" }
  about_terms("{verb} the proposal of", saved, proposal.terms)
}

fn about_terms(verb: Str, saved: Forest, terms: Terms) -> Text {
  outcome = if saved.terms == terms { ". These terms are now in force" } else { "" }
  "{verb} {wording.terms_text(terms)}{outcome}"
}

// ## Joint moves
// `move` is as it was before its author's answer.

pub fn proposed_move(
  db: State,
  saved: Forest,
  id: Int,
  move: JointMove,
  unmade: UnmadeCuts,
) -> Text {
  text = about_move("proposed", saved, id, move) + outcome_of_move(db, saved, id, move)
  with_unmade(text, unmade)
}

pub fn agreed_to_move(
  db: State,
  saved: Forest,
  id: Int,
  move: JointMove,
  unmade: UnmadeCuts,
) -> Text {
  text = about_move("agreed to", saved, id, move) + outcome_of_move(db, saved, id, move)
  with_unmade(text, unmade)
}

pub fn ended_move(saved: Forest, id: Int, move: JointMove, author_id: Str) -> Text {
  about_move(if move.proposer_id == author_id { "withdrew" } else { "declined" }, saved, id, move)
}

fn about_move(verb: Str, saved: Forest, id: Int, move: JointMove) -> Text {
  "{verb} joint move {id}: {wording.shifts(saved.plan, move.shifts)}"
}

// A move that's saved has the confirmations that came with the earlier agreements too.
fn outcome_of_move(db: State, saved: Forest, id: Int, move: JointMove) -> Text {
  if saved.moves.has(id) { return "" }
  var text = ". These years are now saved"
  for owner_id in move.agreed_ids {
    unmade_ids = joint.due_cuts(move.shifts, owner_id, move.proposed_in)
    if unmade_ids.is_empty() { continue }
    (name, stands) = (account.name_of(db, owner_id), wording.stands(saved.plan, unmade_ids))
    text.add(". {name} had confirmed that {stands} hadn't been felled in {move.proposed_in}")
  }

  text
}

// ## What an entry can go on to say, in this order

fn with_harm(text: Str, current: Plan, broken: BrokenCuts) -> Text {
  harm = wording.survey_warning(broken, ids => wording.stands(current, ids)) else return text
  "{text}. {harm}"
}

fn with_unmade(text: Str, unmade: UnmadeCuts) -> Text {
  if unmade.stand_ids.is_empty() { return text }
  cuts = if unmade.stand_ids.size == 1 { "cut" } else { "cuts" }
  known_as = if unmade.way is :sold_recorded { "recorded" } else { "planned" }
  "{text}. They confirmed that the {cuts} {known_as} for {unmade.year} hadn't been made"
}

// `kept` is `saved` without the moves that the change has made lapse.
pub fn with_lapses(db: State, text: Str, saved: Forest, kept: Forest) -> Text {
  lapsed = saved.moves.keys().filter(id => not kept.moves.has(id)).sorted()
  if lapsed.is_empty() { return text }
  named = lapsed.map(id => "{account.name_of(db, saved.moves[id].proposer_id)}'s joint move {id}")
  "{text}. This made {wording.listed(named)} lapse"
}
