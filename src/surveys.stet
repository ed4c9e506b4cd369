// Checks what the surveyor says of a new or corrected stand, and puts it in the forest.
import calls
import unicode
import server/backend { Tx }
import /share/breaches { BrokenCuts }
import /share/plan { Plan, Year, year_in_finland }
import /share/survey { Survey }
import /share/wording
import ./access
import ./forest { Forest }
import ./rules
import ./rules { Declared }
import ./state { change_by }
import ./this_years_cut { UnmadeCuts }

// The survey has to be able to say what's really on the ground, even if a planned cut then breaks
// the terms. But the surveyor is told first, in case it's a slip. Returns what they've had to
// confirm.
pub fn record(
  edit saved: Forest,
  tx: Tx,
  stand_id: Int,
  details: Survey,
  confirmed: BrokenCuts,
  unmade_cut: Year?,
) -> (BrokenCuts, UnmadeCuts) {
  claim identical(saved, Forest { ..old saved, plan: saved.plan })
  claim if succeeds {
    identical(saved.plan, survey.applied((old saved).plan, stand_id, details))
  }

  // No survey gives a stand a year, and only a change of hands takes one away.
  claim every id, stand in saved.plan.stands {
    earlier = (old saved).plan.stands.get(id)
    stand.planned == (if earlier?.owner_id == stand.owner_id { earlier?.planned } else { none })
  }

  claim if rules.has_sound_borders((old saved).plan) { rules.has_sound_borders(saved.plan) }

  // A correction is proved to keep the rules here, where little else is in view.
  claim if succeeds
      and (old saved).plan.stands.has(stand_id)
      and access.standing(old saved, tx.user_id, tx.role).is_surveyor {
    declared = Declared { broken: result.0, unmade_ids: result.1.stand_ids }
    change_by(tx, old saved, saved, declared).is_allowed()
  }

  check_survey(saved, stand_id, details, year_in_finland(tx.now))
  recorded = survey.applied(saved.plan, stand_id, details)
  broken = check_confirmed(saved, recorded, confirmed)
  (was, now) = (saved.plan.stands.get(stand_id), recorded.stands.get(stand_id))
  unmade = this_years_cut.check_stand(stand_id, was, now, year_in_finland(tx.now), unmade_cut)
  saved.plan = recorded
  (broken, unmade)
}

fn check_survey(saved: Forest, stand_id: Int, details: Survey, this_year: Int) {
  check_number_and_owner(saved, stand_id, details.number, details.owner_id)
  if details.felled is some(year) and year > this_year {
    fail calls.invalid("That year hasn't come yet. Only the owner can plan a cut.", field: "felled")
  }

  if details.neighbors.has(stand_id) { fail calls.invalid("A stand can't be its own neighbor.") }
  if not details.neighbors.all(id => saved.plan.stands.has(id)) {
    fail calls.invalid("One of those neighbors has been removed.")
  }
}

pub fn check_number_and_owner(saved: Forest, stand_id: Int, number: Str, owner_id: Str) {
  key = unicode.name_key(number)
  if saved.plan.stands.any(
    (id, other) => id != stand_id and unicode.name_key(other.number) == key
  ) {
    fail calls.invalid("Another stand has that number.", field: "number")
  }

  if not saved.owner_ids.has(owner_id) {
    fail calls.invalid("Choose one of this forest's owners.", field: "owner_id")
  }
}

fn check_confirmed(saved: Forest, recorded: Plan, confirmed: BrokenCuts) -> BrokenCuts {
  // The surveyor is asked when a cut that they haven't confirmed would be broken, and only then.
  claim succeeds == confirmed.covers(breaches.broken_by(saved.plan, recorded, saved.terms))

  broken = breaches.broken_by(saved.plan, recorded, saved.terms)
  if confirmed.covers(broken) { return broken }
  warning = wording.survey_warning(broken, ids => wording.stands(recorded, ids))
    else panic("a cut is broken, or any confirmation would cover it")
  fail calls.invalid("{warning}. Confirm that it's right, and save again.")
}
