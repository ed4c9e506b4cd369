// The owners agree on a forest's terms. One proposal stands at a time, and it comes into force when
// the last of them agrees to it.
import calls { Seen }
import server/backend { Tx }
import /share/breaches
import /share/plan { Terms }
import /share/shown_forest { Proposal }
import /share/wording
import ./access
import ./entries
import ./forest { Forest }
import ./state { Author, State, follows_rules, is_logged_as }

export mutation propose(edit db: State, edit tx: Tx, id: Text, terms: Terms) {
  claim if succeeds { follows_rules(old db, db, Author.of(tx)) }
  claim if succeeds { is_logged_as(old db, db, id, tx.user_id) }

  var saved = access.forest_to_change(db, tx, id, :propose)
  if saved.proposal is not none {
    fail calls.invalid("There's already a proposal. That has to be settled first.")
  }

  if saved.terms == terms { fail calls.invalid("Those terms are already in force.") }
  proposal = Proposal { terms, proposer_id: tx.user_id }
  if saved.owner_ids.has(tx.user_id) {
    add_agreement(edit saved, proposal, tx.user_id)
  } else {
    saved.proposal = proposal
  }

  db.save_forest(edit tx, id, saved, entries.proposed_terms(saved, terms))
}

// `seen` is what the owner was reading, so they can't agree to a proposal that has replaced it.
export mutation agree(edit db: State, edit tx: Tx, id: Text, seen: Seen<Terms>) {
  claim if succeeds { follows_rules(old db, db, Author.of(tx)) }
  claim if succeeds { is_logged_as(old db, db, id, tx.user_id) }

  var saved = access.forest_to_change(db, tx, id, :agree)
  add_agreement(edit saved, open_proposal(saved, seen), tx.user_id)
  db.save_forest(edit tx, id, saved, entries.agreed_to_terms(saved, seen.value))
}

// An owner turns the proposal down, or whoever made it withdraws it.
export mutation turn_down(edit db: State, edit tx: Tx, id: Text, seen: Seen<Terms>) {
  var saved = access.forest_to_change(db, tx, id, :turn_down)
  proposal = open_proposal(saved, seen)
  saved.proposal = none
  db.save_forest(edit tx, id, saved, entries.ended_proposal(saved, proposal, tx.user_id))
}

fn open_proposal(saved: Forest, seen: Seen<Terms>) -> Proposal {
  proposal = saved.proposal else fail calls.not_found("That proposal has already been settled.")
  seen.check_unchanged(proposal.terms, "The proposal has changed. Read the new one first.")
  proposal
}

fn add_agreement(edit saved: Forest, take proposal: Proposal, owner_id: Str) {
  if not proposal.agreed_ids.has(owner_id) { proposal.agreed_ids.push(owner_id) }
  if not saved.owner_ids.all(other => proposal.agreed_ids.has(other)) {
    saved.proposal = proposal
    return
  }

  in_the_way = breaches.in_the_way(saved.plan, proposal.terms)
  if not in_the_way.is_empty() {
    stands = wording.stands(saved.plan, in_the_way)
    fail calls.invalid(
      "These terms can't come into force yet, since what's planned for {stands} would break them. The owners have to move those years first."
    )
  }

  saved.terms = proposal.terms
  saved.proposal = none
}
