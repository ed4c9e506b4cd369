// The surveyor records a forest's stands, corrects them, splits them and removes them.
// surveys.stet and splits.stet have the checks, and this_years_cut.stet explains `unmade_cut`.
import calls { Edit, Seen }
import server/backend { Staff, Tx }
import /share/breaches { BrokenCuts }
import /share/plan { Stand, Year, max_stands, year_in_finland }
import /share/splitting { NewPart, Sides, Whole }
import /share/survey { Survey }
import ./access
import ./entries
import ./forest { Forest }
import ./rules
import ./rules { Declared }
import ./splits
import ./state { Author, State, follows_rules, is_logged_as, is_one_logged_edit }
import ./surveys

// Returns the new stand's id.
export mutation add(
  _: Staff,
  edit db: State,
  edit tx: Tx,
  id: Text,
  details: Survey,
  confirmed: BrokenCuts = BrokenCuts {},
) -> Int {
  claim if succeeds {
    db.stored(id) is some(now)
      and survey.is_recorded(now.plan, result, details)
      and every other: Int {
        now.plan.touch(result, other) == details.neighbors.has(other)
      }
  }

  claim if succeeds { follows_rules(old db, db, Author.of(tx)) }
  claim if succeeds { is_one_logged_edit(old db, db, id, Author.of(tx)) }
  claim before State.save_declared(_, _, _, _, _, given) {
    confirmed.covers(given.broken) and given.unmade_ids.is_empty() and given.split_id is none
  }

  var saved = access.forest_to_change(db, tx, id, :survey)
  check_room(saved)
  saved.last_stand_id += 1
  stand_id = saved.last_stand_id
  (broken, _) = surveys.record(edit saved, tx, stand_id, details, confirmed, none)
  entry = entries.recorded_stand(db, saved.plan, details, broken)
  db.save_declared(edit tx, id, saved, entry, Declared { broken })
  stand_id
}

export mutation correct(
  _: Staff,
  edit db: State,
  edit tx: Tx,
  id: Text,
  stand_id: Int,
  change: Edit<Survey>,
  confirmed: BrokenCuts = BrokenCuts {},
  unmade_cut: Year? = none,
) -> Survey {
  claim if succeeds { follows_rules(old db, db, Author.of(tx)) }
  claim if succeeds { is_logged_as(old db, db, id, tx.user_id) }
  claim before State.save_declared(_, at, _, _, _, given) {
    confirmed.covers(given.broken)
      and given.split_id is none
      and given.unmade_ids.all(it => it == stand_id and unmade_cut == year_in_finland(at.now))
  }

  var saved = access.forest_to_change(db, tx, id, :survey)
  was = survey_of(saved, stand_id)
  typed = change.over(was)
  if typed == was { return typed }
  planned = saved.plan.stands.get(stand_id)?.cut_to_come()
  (broken, unmade) = surveys.record(edit saved, tx, stand_id, typed, confirmed, unmade_cut)
  entry = entries.corrected_stand(db, saved.plan, was, typed, planned, broken, unmade)
  db.save_declared(edit tx, id, saved, entry, Declared { broken, unmade_ids: unmade.stand_ids })
  survey_of(saved, stand_id)
}

// Returns the new part's id.
export mutation split(
  _: Staff,
  edit db: State,
  edit tx: Tx,
  id: Text,
  stand_id: Int,
  seen: Seen<Whole>,
  sides: Sides,
  part: NewPart,
  unmade_cut: Year? = none,
) -> Int {
  claim if succeeds { follows_rules(old db, db, Author.of(tx)) }
  claim if succeeds { is_one_logged_edit(old db, db, id, Author.of(tx)) }

  // The stand was as they saw it, and what's saved is what they asked for.
  claim if succeeds {
    access.as_found(old db, old tx, id) is some(was)
      and Whole.of(was.plan, stand_id) == seen.value
      and db.stored(id) is some(now)
      and splitting.is_recorded(was.plan, now.plan, stand_id, result, part, sides)
  }

  claim before State.save_declared(_, at, _, divided, _, given) {
    given.split_id == stand_id
      and given.broken.is_empty()
      and given.unmade_ids.all(
        it => it == divided.last_stand_id and unmade_cut == year_in_finland(at.now)
      )
  }

  var saved = access.forest_to_change(db, tx, id, :survey)
  whole = Whole.of(saved.plan, stand_id) else fail forest.no_such_stand()
  seen.check_unchanged(
    whole,
    "This stand has changed since you saw it. Look again, and then split it.",
  )
  check_room(saved)
  unmade = splits.divide(edit saved, tx, stand_id, part, sides, unmade_cut)
  part_id = saved.last_stand_id
  entry = entries.split_stand(db, saved.plan, whole.stand, stand_id, part_id, unmade)
  declared = Declared { unmade_ids: unmade.stand_ids, split_id: stand_id }
  db.save_declared(edit tx, id, saved, entry, declared)
  part_id
}

// `seen` has the stand's planned year, so one that was chosen meanwhile isn't removed unseen.
export mutation remove(
  _: Staff,
  edit db: State,
  edit tx: Tx,
  id: Text,
  stand_id: Int,
  seen: Seen<Stand>,
) {
  claim if succeeds { follows_rules(old db, db, Author.of(tx)) }
  claim if succeeds { is_logged_as(old db, db, id, tx.user_id) }
  claim if succeeds {
    db.stored(id) is some(now) and not now.plan.stands.has(stand_id)
  }

  var saved = access.forest_to_change(db, tx, id, :survey)
  seen.check_unchanged(saved.stand(stand_id))
  spec was = saved.plan
  saved.plan = survey.removed(saved.plan, stand_id)
  prove rules.adds_nothing(was, saved.plan)
  db.save_forest(edit tx, id, saved, entries.removed_stand(seen.value))
}

fn survey_of(saved: Forest, stand_id: Int) -> Survey {
  survey.of(saved.plan, stand_id) else fail forest.no_such_stand()
}

fn check_room(saved: Forest) {
  if saved.plan.stands.size >= max_stands {
    fail calls.invalid("A forest can have up to {max_stands} stands.")
  }
}
