// The surveyor records a forest's stands, corrects them, splits them and removes them.
// this_years_cut.stet explains `unmade_cut`.
import calls { Edit, Seen }
import unicode
import server/backend { Staff, Tx }
import /share/breaches { BrokenCuts }
import /share/plan { Plan, Stand, Year, max_stands, year_in_finland }
import /share/splitting { NewPart, Sides, Whole }
import /share/survey { Survey }
import /share/wording
import ./access
import ./entries
import ./forest { Forest }
import ./rules
import ./rules { Declared }
import ./state { Author, State, change_by, follows_rules, is_logged_as, is_one_logged_edit }
import ./this_years_cut { UnmadeCuts }

// Returns the new stand's id.
export mutation add(
  _: Staff,
  edit db: State,
  edit tx: Tx,
  id: Text,
  details: Survey,
  confirmed: BrokenCuts = BrokenCuts {},
) -> Int {
  claim if succeeds {
    db.stored(id) is some(now)
      and survey.is_recorded(now.plan, result, details)
      and every other: Int {
        now.plan.touch(result, other) == details.neighbors.has(other)
      }
  }

  claim if succeeds { follows_rules(old db, db, Author.of(tx)) }
  claim if succeeds { is_one_logged_edit(old db, db, id, Author.of(tx)) }
  claim before State.save_declared(_, _, _, _, _, given) {
    confirmed.covers(given.broken) and given.unmade_ids.is_empty() and given.split_id is none
  }

  var saved = access.forest_to_change(db, tx, id, :survey)
  check_room(saved)
  saved.last_stand_id += 1
  stand_id = saved.last_stand_id
  (broken, _) = record(edit saved, tx, stand_id, details, confirmed, none)
  entry = entries.recorded_stand(db, saved.plan, details, broken)
  db.save_declared(edit tx, id, saved, entry, Declared { broken })
  stand_id
}

export mutation correct(
  _: Staff,
  edit db: State,
  edit tx: Tx,
  id: Text,
  stand_id: Int,
  change: Edit<Survey>,
  confirmed: BrokenCuts = BrokenCuts {},
  unmade_cut: Year? = none,
) -> Survey {
  claim if succeeds { follows_rules(old db, db, Author.of(tx)) }
  claim if succeeds { is_logged_as(old db, db, id, tx.user_id) }
  claim before State.save_declared(_, at, _, _, _, given) {
    confirmed.covers(given.broken)
      and given.split_id is none
      and given.unmade_ids.all(it => it == stand_id and unmade_cut == year_in_finland(at.now))
  }

  var saved = access.forest_to_change(db, tx, id, :survey)
  was = survey_of(saved, stand_id)
  typed = change.over(was)
  if typed == was { return typed }
  planned = saved.plan.stands.get(stand_id)?.cut_to_come()
  (broken, unmade) = record(edit saved, tx, stand_id, typed, confirmed, unmade_cut)
  entry = entries.corrected_stand(db, saved.plan, was, typed, planned, broken, unmade)
  db.save_declared(edit tx, id, saved, entry, Declared { broken, unmade_ids: unmade.stand_ids })
  survey_of(saved, stand_id)
}

// Returns the new part's id.
export mutation split(
  _: Staff,
  edit db: State,
  edit tx: Tx,
  id: Text,
  stand_id: Int,
  seen: Seen<Whole>,
  sides: Sides,
  part: NewPart,
  unmade_cut: Year? = none,
) -> Int {
  claim if succeeds { follows_rules(old db, db, Author.of(tx)) }
  claim if succeeds { is_one_logged_edit(old db, db, id, Author.of(tx)) }

  // The stand was as they saw it, and what's saved is what they asked for.
  claim if succeeds {
    access.as_found(old db, old tx, id) is some(was)
      and Whole.of(was.plan, stand_id) == seen.value
      and db.stored(id) is some(now)
      and splitting.is_recorded(was.plan, now.plan, stand_id, result, part, sides)
  }

  claim before State.save_declared(_, at, _, divided, _, given) {
    given.split_id == stand_id
      and given.broken.is_empty()
      and given.unmade_ids.all(
        it => it == divided.last_stand_id and unmade_cut == year_in_finland(at.now)
      )
  }

  var saved = access.forest_to_change(db, tx, id, :survey)
  whole = Whole.of(saved.plan, stand_id) else fail forest.no_such_stand()
  seen.check_unchanged(
    whole,
    "This stand has changed since you saw it. Look again, and then split it.",
  )
  check_room(saved)
  unmade = divide(edit saved, tx, stand_id, part, sides, unmade_cut)
  part_id = saved.last_stand_id
  entry = entries.split_stand(db, saved.plan, whole.stand, stand_id, part_id, unmade)
  declared = Declared { unmade_ids: unmade.stand_ids, split_id: stand_id }
  db.save_declared(edit tx, id, saved, entry, declared)
  part_id
}

// `seen` has the stand's planned year, so one that was chosen meanwhile isn't removed unseen.
export mutation remove(
  _: Staff,
  edit db: State,
  edit tx: Tx,
  id: Text,
  stand_id: Int,
  seen: Seen<Stand>,
) {
  claim if succeeds { follows_rules(old db, db, Author.of(tx)) }
  claim if succeeds { is_logged_as(old db, db, id, tx.user_id) }
  claim if succeeds {
    db.stored(id) is some(now) and not now.plan.stands.has(stand_id)
  }

  var saved = access.forest_to_change(db, tx, id, :survey)
  seen.check_unchanged(saved.stand(stand_id))
  spec was = saved.plan
  saved.plan = survey.removed(saved.plan, stand_id)
  prove rules.adds_nothing(was, saved.plan)
  db.save_forest(edit tx, id, saved, entries.removed_stand(seen.value))
}

fn survey_of(saved: Forest, stand_id: Int) -> Survey {
  survey.of(saved.plan, stand_id) else fail forest.no_such_stand()
}

// The survey has to be able to say what's really on the ground, even if a planned cut then breaks
// the terms. But the surveyor is told first, in case it's a slip. Returns what they've had to
// confirm.
fn record(
  edit saved: Forest,
  tx: Tx,
  stand_id: Int,
  details: Survey,
  confirmed: BrokenCuts,
  unmade_cut: Year?,
) -> (BrokenCuts, UnmadeCuts) {
  claim identical(saved, Forest { ..old saved, plan: saved.plan })
  claim if succeeds {
    identical(saved.plan, survey.applied((old saved).plan, stand_id, details))
  }

  // No survey gives a stand a year, and only a change of hands takes one away.
  claim every id, stand in saved.plan.stands {
    earlier = (old saved).plan.stands.get(id)
    stand.planned == (if earlier?.owner_id == stand.owner_id { earlier?.planned } else { none })
  }

  claim if rules.has_sound_borders((old saved).plan) { rules.has_sound_borders(saved.plan) }

  // A correction is proved to keep the rules here, where little else is in view.
  claim if succeeds
      and (old saved).plan.stands.has(stand_id)
      and access.standing(old saved, tx.user_id, tx.role).is_surveyor {
    declared = Declared { broken: result.0, unmade_ids: result.1.stand_ids }
    change_by(tx, old saved, saved, declared).is_allowed()
  }

  check_survey(saved, stand_id, details, year_in_finland(tx.now))
  recorded = survey.applied(saved.plan, stand_id, details)
  broken = check_confirmed(saved, recorded, confirmed)
  (was, now) = (saved.plan.stands.get(stand_id), recorded.stands.get(stand_id))
  unmade = this_years_cut.check_stand(stand_id, was, now, year_in_finland(tx.now), unmade_cut)
  saved.plan = recorded
  (broken, unmade)
}

// Gives the new part the next id. Returns what the surveyor has had to confirm.
fn divide(
  edit saved: Forest,
  tx: Tx,
  stand_id: Int,
  part: NewPart,
  sides: Sides,
  unmade_cut: Year?,
) -> UnmadeCuts {
  claim identical(saved, Forest {
    ..old saved,
    plan: saved.plan,
    last_stand_id: saved.last_stand_id,
  })

  claim if succeeds {
    splitting.is_recorded((old saved).plan, saved.plan, stand_id, saved.last_stand_id, part, sides)
  }

  claim if succeeds and access.standing(old saved, tx.user_id, tx.role).is_surveyor {
    declared = Declared { unmade_ids: result.stand_ids, split_id: stand_id }
    change_by(tx, old saved, saved, declared).is_allowed()
  }

  (whole, part_id) = (saved.stand(stand_id), saved.last_stand_id + 1)
  if saved.plan.stands.has(part_id) { panic("no stand has an id beyond the last") }
  check_number_and_owner(saved, part_id, part.number, part.owner_id else whole.owner_id)
  check_sides(saved.plan, stand_id, sides)
  divided = splitting.applied(saved.plan, stand_id, part_id, part, sides) else fail calls.invalid(
    "Stand {whole.number} is {wording.hectares(whole.area)}, and has to keep at least 0.01 ha.",
    field: "area",
  )

  proof recorded_split_is_fair(saved.plan, divided, stand_id, part_id, part, sides)
  new = divided.stands.get(part_id)
  unmade = this_years_cut.check_stand(part_id, whole, new, year_in_finland(tx.now), unmade_cut)
  (saved.plan, saved.last_stand_id) = (divided, part_id)
  unmade
}

fn check_sides(current: Plan, stand_id: Int, sides: Sides) {
  claim succeeds == has_each_neighbor(current, stand_id, sides)

  neighbors = current.neighbors(stand_id)
  if neighbors.first_where(id => not sides.has(id)) is some(left_out) {
    fail calls.invalid(
      "Stand {current.stands[left_out].number} has to touch one of the parts, or both."
    )
  }

  if sides.has(stand_id) or not sides.all((id, _) => neighbors.has(id)) {
    fail calls.invalid("A split can't add a neighbor.")
  }
}

fn check_confirmed(saved: Forest, recorded: Plan, confirmed: BrokenCuts) -> BrokenCuts {
  // The surveyor is asked when a cut that they haven't confirmed would be broken, and only then.
  claim succeeds == confirmed.covers(breaches.broken_by(saved.plan, recorded, saved.terms))

  broken = breaches.broken_by(saved.plan, recorded, saved.terms)
  if confirmed.covers(broken) { return broken }
  warning = wording.survey_warning(broken, ids => wording.stands(recorded, ids))
    else panic("a cut is broken, or any confirmation would cover it")
  fail calls.invalid("{warning}. Confirm that it's right, and save again.")
}

fn check_room(saved: Forest) {
  if saved.plan.stands.size >= max_stands {
    fail calls.invalid("A forest can have up to {max_stands} stands.")
  }
}

fn check_number_and_owner(saved: Forest, stand_id: Int, number: Str, owner_id: Str) {
  key = unicode.name_key(number)
  if saved.plan.stands.any(
    (id, other) => id != stand_id and unicode.name_key(other.number) == key
  ) {
    fail calls.invalid("Another stand has that number.", field: "number")
  }

  if not saved.owner_ids.has(owner_id) {
    fail calls.invalid("Choose one of this forest's owners.", field: "owner_id")
  }
}

fn check_survey(saved: Forest, stand_id: Int, details: Survey, this_year: Int) {
  check_number_and_owner(saved, stand_id, details.number, details.owner_id)
  if details.felled is some(year) and year > this_year {
    fail calls.invalid("That year hasn't come yet. Only the owner can plan a cut.", field: "felled")
  }

  if details.neighbors.has(stand_id) { fail calls.invalid("A stand can't be its own neighbor.") }
  if not details.neighbors.all(id => saved.plan.stands.has(id)) {
    fail calls.invalid("One of those neighbors has been removed.")
  }
}

// ## Proofs

spec fn has_each_neighbor(current: Plan, id: Int, sides: Sides) -> Bool {
  not sides.has(id) and every other: Int {
    sides.has(other) == (current.stands.has(other) and current.touch(id, other))
  }
}

proof fn recorded_split_is_fair(
  was: Plan,
  now: Plan,
  id: Int,
  part_id: Int,
  part: NewPart,
  sides: Sides,
) {
  require splitting.is_recorded(was, now, id, part_id, part, sides)
  require has_each_neighbor(was, id, sides) and not was.stands.has(part_id)
  claim rules.is_divided(was, now, id, part_id)
  claim if rules.has_sound_borders(was) { rules.has_sound_borders(now) }

  prove every (a, b) in now.borders {
    if a == id or b == id or a == part_id or b == part_id {
      now.touch(a, b) and now.touch(b, a) and a < b and now.stands.has(a) and now.stands.has(b)
    }
  }
}
