// An open joint move, and the answers that its owners can give.
import widgets/toasts
import ../../share/joint { JointMove, Shifts }
import ../../share/plan { Year }
import ../../share/shown_forest { ShownForest }
import ../../share/wording
import ../../src/moves
import ./endings { AgreeButton }
import ./forest_frame { OwnerName, Person }
import ./made_cut { MoveQuestions }

// `watch` is the screen's, and goes by the moves' ids. The children go beside its title.
pub view MoveCard(
  forest: ShownForest,
  id: Int,
  move: JointMove,
  watch: endings.watch<Int>,
  children: view(),
) {
  live why_not = misfit(forest, move.shifts)

  <article id="move-{id}" class="card stack move" aria-label="Joint move {id}">
    <div class="row">
      <h2>"Joint move {id}"</h2>
      if @why_not is not none { <span class="badge danger">"Doesn't fit"</span> }
      children()
    </div>
    <ul class="list">
      for owner in forest.owners if move.involves(owner.id) {
        <OwnersPart forest={forest} move={move} owner_id={owner.id}/>
      }
    </ul>
    if @why_not is some(why) {
      <p class="alert danger">"As things stand, this can't be saved. {why}"</p>
    }
    if move.involves(forest.my_id) {
      <Answers forest={forest} id={id} move={move} watch={watch}/>
    }
  </article>
}

// Why these years don't fit, or none if they do.
pub fn misfit(forest: ShownForest, shifts: Shifts) -> Text? {
  terms = try forest.terms
  (id, reason) = try joint.objection(forest.plan, terms, forest.this_year, shifts)
  wording.misfit(forest.plan, terms, forest.owners, id, shifts[id].to, reason)
}

view OwnersPart(forest: ShownForest, move: JointMove, owner_id: Str) {
  live theirs = move.shifts.filter((_, shift) => shift.owner_id == owner_id)

  <li>
    <div>
      <Person email={forest.emails[owner_id]}>
        <OwnerName forest={forest} owner_id={owner_id}/>
      </Person>
      for id in forest.plan.in_order(@theirs.keys()) {
        shift = move.shifts[id]
        from = if shift.from is some(year) { "{year}" } else { "no year" }
        <p class="shift">
          "Stand {forest.plan.stands[id].number}: {from} → "<strong>"{shift.to}"</strong>
        </p>
      }
    </div>
    if owner_id == move.proposer_id {
      <span class="badge success">"Proposed and agreed"</span>
    } else if move.agreed_ids.has(owner_id) {
      <span class="badge success">"Agreed"</span>
    } else {
      <span class="badge">"Not yet"</span>
    }
  </li>
}

view Answers(forest: ShownForest, id: Int, move: JointMove, watch: endings.watch<Int>) {
  live verb = if move.proposer_id == forest.my_id { "Withdraw" } else { "Decline" }
  var is_asking = false

  fn agree(unmade_cut: Year? = none) {
    @is_asking = false

    // The last agreement also makes the other moves of these stands lapse.
    ends = if move.is_settled_by(forest.my_id) { forest.moves_of(move.shifts.keys()) } else { [id] }
    await watch.agree(
      id,
      ends,
      "agree-{id}",
      ended => why_stopped(ended, id),
      () => await Server.moves.agree(forest.id, id, unmade_cut),
    ) catch error {
      if error.code != "cut_may_be_made" { fail error }
      @is_asking = true
      return
    }

    toasts.show("You've agreed to joint move {id}.", :success)
  }

  fn turn_down() {
    await watch.end([id], () => await Server.moves.turn_down(forest.id, id))
  }

  <div class="row">
    if move.awaits(forest.my_id) {
      <AgreeButton
        watch={watch}
        id="agree-{id}"
        aria-label="Agree to joint move {id}"
        on.click={await agree()}
      >
        "Agree"
      </AgreeButton>
    }
    <button aria-label="{@verb} joint move {id}" on.click={await turn_down()}>{@verb}</button>
  </div>
  if @is_asking {
    <MoveQuestions
      forest={forest}
      shifts={move.shifts}
      watch={watch}
      on.confirm={await agree(value)}
      on.close={@is_asking = false}
    />
  }
}

fn why_stopped(ended: [Int], id: Int) -> Text {
  numbers = wording.listed(ended.sorted().map(it => "{it}"))
  gone = if ended.size == 1 {
    "Joint move {numbers} has ended since it was shown here"
  } else {
    "Joint moves {numbers} have ended since they were shown here"
  }

  "{gone}. This is joint move {id}, so read it before you agree."
}
