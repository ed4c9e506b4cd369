// How a forest may change. `State.rules` holds every change to these, whichever mutation made it.
// They don't call the mutations' helpers, or a mistake in one would be in the rule too.
import /share/limit
import /share/plan { Stand, Terms }
import ./forest { Forest }
import ./roles { Role }

// A forest starts out empty, and in its surveyor's own name.
pub fn may_start(new: Forest, user_id: Str, rank: Int) -> Bool {
  rank >= Role.surveyor.rank() and new == Forest { name: new.name, surveyor_id: user_id }
}

pub fn is_surveyor(was: Forest, user_id: Str, rank: Int) -> Bool {
  rank >= Role.admin.rank() or (rank >= Role.surveyor.rank() and was.surveyor_id == user_id)
}

// The records are the parts of a forest that its surveyor keeps.
pub fn has_same_records(was: Forest, now: Forest) -> Bool {
  now.name == was.name and now.surveyor_id == was.surveyor_id and now.owner_ids == was.owner_ids
    and now.plan.borders == was.plan.borders
    and was.plan.stands.all((id, _) => now.plan.stands.has(id))
    and now.plan.stands.all((id, stand) => {
      was.plan.stands.get(id) is some(old_stand) and Stand { ..old_stand, planned: stand.planned } == stand
    })
}

pub fn has_owner_for_each_stand(saved: Forest) -> Bool {
  saved.plan.stands.all((_, stand) => saved.owner_ids.has(stand.owner_id))
}

// Whether this owner is making the change, or had already agreed to just these terms.
fn consents(was: Forest, owner_id: Str, terms: Terms, user_id: Str) -> Bool {
  owner_id == user_id
    or (was.proposal is some(proposal) and proposal.terms == terms and proposal.agreed_ids.has(owner_id))
}

pub fn agrees_only_for_self(was: Forest, now: Forest, user_id: Str) -> Bool {
  proposal = now.proposal else return true
  proposal.agreed_ids.all(id => consents(was, id, proposal.terms, user_id))
}

pub fn has_agreed_terms(was: Forest, now: Forest, user_id: Str) -> Bool {
  if now.terms == was.terms { return true }
  terms = now.terms else return false
  was.owner_ids.has(user_id)
    and was.owner_ids.all(id => consents(was, id, terms, user_id))
    and limit.cuts_over(now.plan, terms).is_empty()
}

// A stand's year is set or withdrawn by its owner. It also goes when the stand changes hands.
pub fn has_owners_choices(was: Forest, now: Forest, user_id: Str) -> Bool {
  now.plan.stands.all((id, stand) => {
    if was.plan.stands.get(id) is some(old_stand) and old_stand.owner_id == stand.owner_id {
      stand.planned == old_stand.planned or stand.owner_id == user_id
    } else {
      stand.planned is none
    }
  })
}

pub fn has_choices_that_fit(was: Forest, now: Forest, this_year: Int) -> Bool {
  now.plan.stands.all((id, stand) => {
    year = stand.planned else return true
    was.plan.stands.get(id)?.planned == year
      or (year >= this_year and now.terms is some(terms) and limit.first_breach(now.plan, terms, id) is none)
  })
}
