// What a forest is waiting for, if anything. That's a step of setting it up, the user's answer to a
// proposal or a joint move, or a year that has to move.
import ../../share/breaches
import ../../share/limit
import ../../share/shown_forest { ShownForest }
import ../../share/wording

// `button` leads to `address`, where that can be dealt with.
pub data NextStep { text: Text, button: Text, address: Href, is_urgent: Bool = false }

// Nothing else hides that neighbors are waiting for an answer to a joint move.
pub fn all(forest: ShownForest) -> List<NextStep> {
  [of(forest), answer_to_moves(forest)].filter_map(step => step)
}

fn answer_to_moves(forest: ShownForest) -> NextStep? {
  ids = forest.moves_awaiting_me()
  id = try ids.first()
  address: Href = "/forests/{forest.id}/moves#move-{id}"
  if ids.size > 1 {
    return NextStep {
      text: "{ids.size} joint moves need your answer.",
      button: "See the moves",
      address,
    }
  }

  proposer = forest.owner_name(forest.moves[id].proposer_id)
  NextStep {
    text: "{proposer} has proposed a joint move, which needs your answer.",
    button: "See the move",
    address,
  }
}

fn of(forest: ShownForest) -> NextStep? {
  if forest.plan.stands.is_empty() and forest.standing.is_surveyor { return first_records(forest) }
  if breach(forest) is some(step) { return step }

  address: Href = "/forests/{forest.id}/terms"
  if forest.awaits_my_answer() {
    return NextStep {
      text: "Terms have been proposed, and need your answer.",
      button: "Read them",
      address,
    }
  }

  if forest.terms is not none { return none }
  text = "Years can be chosen once every owner has agreed on the largest clearing, and the time to grow back."
  NextStep {
    text,
    button: if forest.proposal is none { "Propose terms" } else { "See who has" },
    address,
  }
}

fn first_records(forest: ShownForest) -> NextStep {
  if forest.owners.is_empty() {
    NextStep {
      text: "Start by adding the owners.",
      button: "Add owners",
      address: "/forests/{forest.id}/owners",
    }
  } else {
    NextStep {
      text: "Next, record the stands.",
      button: "Record a stand",
      address: "/forests/{forest.id}/new-stand",
    }
  }
}

// No choice can break the terms, but a correction to the survey can.
fn breach(forest: ShownForest) -> NextStep? {
  terms = try forest.terms
  over = breaches.cuts_over(forest.plan, terms)
  too_soon = breaches.cuts_too_soon(forest.plan, terms)
  to_move = forest.plan.in_order(over + too_soon)
  own = to_move.first_where(id => forest.plan.stands[id].owner_id == forest.my_id)
  id = if own is some(mine) { mine } else { try to_move.first() }
  planned = try forest.plan.stands[id].planned
  year = limit.first_breach(forest.plan, terms, id)?.year else planned
  NextStep {
    text: what_is_wrong(forest, over, too_soon),
    button: if own is none { "Show where" } else { "Move your year" },
    address: "/forests/{forest.id}/plan?stand={id}&year={year}",
    is_urgent: true,
  }
}

fn what_is_wrong(forest: ShownForest, over: [Int], too_soon: [Int]) -> Text {
  var sentences = List<Text>()
  if not over.is_empty() {
    stands = wording.stands_by_owner(forest.plan, forest.owners, over)
    sentences.push("Since the survey changed, what's planned for {stands} is over the limit.")
  }

  if not too_soon.is_empty() {
    stands = wording.stands_by_owner(forest.plan, forest.owners, too_soon)
    sentences.push("What's planned for {stands} comes before the trees have grown back.")
  }

  sentences.join(" ")
}

pub view NextStepNotice(forest: ShownForest) {
  for step in all(forest) key step.button {
    <div
      class="alert suggestion next-step"
      class.danger={step.is_urgent}
      class.warning={not step.is_urgent}
    >
      <span>{step.text}</span>
      <a class="button small" href={step.address}>{step.button}</a>
    </div>
  }
}
