// An owner chooses their stand's felling year, withdraws it, or marks this year's cut as made.
// Changes are saved one at a time, so of two choices that together break the limit, the later one
// is refused. this_years_cut.stet explains `unmade_cut`.
import calls { Seen }
import server/backend { Tx }
import /share/limit
import /share/plan { Stand, Year, year_in_finland }
import /share/survey
import /share/wording
import ./access
import ./entries
import ./forest { Forest }
import ./forests
import ./rules { Change, Declared }
import ./state { Author, State, change_by, follows_rules, is_logged_as }
import ./this_years_cut

const changed_meanwhile = "This stand has changed since you saw it. Look again, and then choose."

export mutation choose(
  edit db: State,
  edit tx: Tx,
  id: Text,
  stand_id: Int,
  seen: Seen<Stand>,
  year: Year,
  unmade_cut: Year? = none,
) {
  claim if succeeds { follows_rules(old db, db, Author.of(tx)) }
  claim if succeeds { is_logged_as(old db, db, id, tx.user_id) }
  claim if succeeds { db.stored(id)?.plan.stands.get(stand_id)?.planned == year }
  claim if own_forest(old db, old tx, id, stand_id, seen.value) returns some(was) {
    this_year = year_in_finland(old tx.now)
    succeeds
      == (was.terms is some(terms)
        and limit.fits(was.plan, terms, this_year, stand_id, year)
        and (year == this_year or unmade_cut == this_year or not seen.value.is_due(this_year)))
  }

  claim before State.save_declared(_, at, _, _, _, given) {
    is_owners_word(given, stand_id, unmade_cut, at.now)
  }

  var saved = access.forest_to_change(db, tx, id, :choose_year(stand_id))
  stand = saved.stand(stand_id)
  seen.check_unchanged(stand, changed_meanwhile)
  check_year(db, saved, year_in_finland(tx.now), stand_id, year)
  chosen = Stand { ..stand, planned: year }
  unmade = this_years_cut.check_stand(stand_id, stand, chosen, year_in_finland(tx.now), unmade_cut)
  declared = Declared { unmade_ids: unmade.stand_ids }
  spec was = saved
  saved.set_year(stand_id, year)
  proof choosing_is_allowed(change_by(tx, was, saved, declared), stand_id, year)
  db.save_declared(edit tx, id, saved, entries.chose_year(stand, year, unmade), declared)
}

// The rules would all hold if every year were refused, so this claims just when one is accepted.
fn check_year(db: State, saved: Forest, this_year: Year, stand_id: Int, year: Year) {
  claim succeeds
    == (saved.terms is some(agreed) and limit.fits(saved.plan, agreed, this_year, stand_id, year))

  terms = saved.terms else fail calls.invalid("The owners have to agree on the limit first.")
  objection = limit.objection(saved.plan, terms, this_year, stand_id, year) else return
  why = wording.objection(saved.plan, terms, forests.owners_of(db, saved), stand_id, objection)
  nearest = limit.nearest_year(saved.plan, terms, this_year, stand_id, year)
  fail calls.invalid("{why} {wording.offer(nearest)}").with_code("year_refused")
}

export mutation withdraw(
  edit db: State,
  edit tx: Tx,
  id: Text,
  stand_id: Int,
  seen: Seen<Stand>,
  unmade_cut: Year? = none,
) {
  claim if succeeds { follows_rules(old db, db, Author.of(tx)) }
  claim if succeeds { is_logged_as(old db, db, id, tx.user_id) }
  claim if succeeds {
    db.stored(id)?.plan.stands.get(stand_id) is some(it) and it.planned is none
  }

  claim if own_forest(old db, old tx, id, stand_id, seen.value) returns some(_) {
    this_year = year_in_finland(old tx.now)
    succeeds
      == (seen.value.cut_to_come() is not none
        and (unmade_cut == this_year or not seen.value.is_due(this_year)))
  }

  claim before State.save_declared(_, at, _, _, _, given) {
    is_owners_word(given, stand_id, unmade_cut, at.now)
  }

  var saved = access.forest_to_change(db, tx, id, :choose_year(stand_id))
  stand = saved.stand(stand_id)
  seen.check_unchanged(stand, changed_meanwhile)
  year = stand.cut_to_come() else fail calls.invalid("This stand has no year to withdraw.")
  cleared = Stand { ..stand, planned: none }
  unmade = this_years_cut.check_stand(stand_id, stand, cleared, year_in_finland(tx.now), unmade_cut)
  declared = Declared { unmade_ids: unmade.stand_ids }
  saved.set_year(stand_id, none)
  db.save_declared(edit tx, id, saved, entries.withdrew_year(stand, year, unmade), declared)
}

// This leaves the stand just as if the surveyor had recorded the felling.
export mutation mark_made(edit db: State, edit tx: Tx, id: Text, stand_id: Int, seen: Seen<Stand>) {
  claim if succeeds { follows_rules(old db, db, Author.of(tx)) }
  claim if succeeds { is_logged_as(old db, db, id, tx.user_id) }
  claim if succeeds {
    marked = Stand { ..seen.value, felled: year_in_finland(old tx.now) }
    own_forest(old db, old tx, id, stand_id, seen.value) is some(was)
      and db.stored(id) is some(now)
      and now.plan.stands.get(stand_id) == marked
      and survey.leaves_the_others(was.plan, now.plan, stand_id)
  }

  claim if own_forest(old db, old tx, id, stand_id, seen.value) returns some(_) {
    succeeds == seen.value.is_due(year_in_finland(old tx.now))
  }

  var saved = access.forest_to_change(db, tx, id, :mark_made(stand_id))
  (stand, this_year) = (saved.stand(stand_id), year_in_finland(tx.now))
  seen.check_unchanged(stand, changed_meanwhile)
  if not stand.is_due(this_year) {
    fail calls.invalid("Only a cut that's still to come this year can be marked as made.")
  }

  saved.set_felled(stand_id, this_year)
  db.save_forest(edit tx, id, saved, entries.marked_cut(stand, this_year))
}

// An owner confirms no broken cut, and only calls their cut unmade if they've said so of this
// year's.
spec fn is_owners_word(given: Declared, stand_id: Int, unmade_cut: Year?, now: Moment) -> Bool {
  given.broken.is_empty()
    and given.split_id is none
    and given.unmade_ids.all(it => it == stand_id and unmade_cut == year_in_finland(now))
}

// For the claims above: the forest as it is this year, if the caller is in it, owns that stand and
// has seen it as it is.
fn own_forest(db: State, tx: Tx, id: Str, stand_id: Int, seen: Stand) -> Forest? {
  current = try access.as_found(db, tx, id)
  if current.plan.stands.get(stand_id) == seen and seen.owner_id == tx.user_id {
    current
  } else {
    none
  }
}

// ## Proofs

proof fn choosing_is_allowed(change: Change, id: Int, year: Year) {
  spec (was, now, this_year) = (change.was, change.now, change.this_year)

  require identical(now, Forest { ..was, plan: limit.with_year(was.plan, id, year) })
  require rules.has_same_records(was, now) and not change.is_split()
  require was.terms is some(terms) and limit.fits(was.plan, terms, this_year, id, year)
  require was.plan.stands.get(id) is some(stand)
    and stand.owner_id == change.user_id
    and (year == this_year or not stand.is_due(this_year) or change.declared.unmade_ids.has(id))

  claim change.is_allowed()

  prove rules.adds_nothing(was.plan, now.plan)
}
