// The terms that are in force, and the proposal that's waiting for the owners.
import calls
import editing { Draft }
import ../../share/breaches
import ../../share/plan { Terms }
import ../../share/shown_forest { Proposal, ShownForest }
import ../../share/wording
import ../../src/agreement
import ../../src/forests
import ./endings { AgreeButton }
import ./forest_frame { AreaField, ForestFrame, OwnerName, Person }
import ./layout { Field, Shell }

// What tells one proposal from another, whoever has agreed to it.
data Offer { terms: Terms, proposer_id: Text }

fn Offer.of(proposal: Proposal) -> Offer {
  Offer { terms: proposal.terms, proposer_id: proposal.proposer_id }
}

view TermsScreen(id: Text) at "/forests/{id}/terms" in Shell {
  live forest = await Server.forests.one(id)
  live open = [@forest.proposal].filter_map(it => Offer.of(try it))
  live watch = endings.watch(@open, if can_agree(@forest) { @open } else { [] })

  <ForestFrame forest={@forest} section={:terms}>
    <div class="with-aside">
      <section class="stack in-force">
        <h2>"Terms in force"</h2>
        if @forest.terms is some(terms) {
          <TermsFigures terms={terms}/>
        } else {
          <p class="empty">
            "There are none yet. Nobody can choose a year until every owner has agreed."
          </p>
        }
        <HowItWorks regrowth={@forest.terms?.regrowth_years else 10} year={@forest.this_year}/>
      </section>
      <aside class.first-on-phone={@forest.proposal is not none}>
        if @forest.proposal is some(proposal) {
          <OpenProposal forest={@forest} proposal={proposal} watch={@watch}/>
        } else {
          <ProposalForm forest={@forest}/>
        }
      </aside>
    </div>
  </ForestFrame>
}

view TermsFigures(terms: Terms) {
  <dl class="stats">
    <div><dt>"Largest clearing"</dt><dd>{wording.hectares(terms.largest_clearing)}</dd></div>
    <div>
      <dt>"Time to grow back"</dt><dd>{terms.regrowth_years.with_noun("year", "years")}</dd>
    </div>
  </dl>
}

view HowItWorks(regrowth: Int, year: Int) {
  <h3>"How they work"</h3>
  <ul class="explanation">
    <li>
      "A felled stand is open until it has grown back. If that takes {regrowth.with_noun("year", "years")}, one that's felled in {year} is open to the end of {year + regrowth - 1}."
    </li>
    <li>"Touching stands count as one clearing for as long as they're open, whoever owns them."</li>
    <li>"If two choices together would break the limit, the one that was saved first stands."</li>
    <li>
      "The terms only change when every owner agrees, and every planned cut fits the new ones."
    </li>
  </ul>
}

view ProposalForm(forest: ShownForest) {
  var draft =
    Draft<Terms>.blank().preset((edit new) => if forest.terms is some(terms) { new.set(terms) })

  <form
    class="card"
    edits={edit @draft}
    key={forest.id}
    on.submit={await Server.agreement.propose(forest.id, form)}
  >
    <hgroup>
      <h2>
        if forest.terms is none { "Propose terms" } else { "Propose new terms" }
      </h2>
      <p>"They come into force when every owner has agreed."</p>
    </hgroup>
    <AreaField label="Largest clearing, in hectares" area={edit @draft.largest_clearing}/>
    <Field
      label="Years to grow back"
      inputmode="numeric"
      value={edit @draft.regrowth_years}
      required
    />
    <footer><button class="primary">"Propose"</button></footer>
  </form>
}

view OpenProposal(forest: ShownForest, proposal: Proposal, watch: endings.watch<Offer>) {
  live in_the_way = breaches.in_the_way(forest.plan, proposal.terms)

  <div class="card stack proposal">
    <h2>"Proposed terms"</h2>
    <TermsFigures terms={proposal.terms}/>
    if not @in_the_way.is_empty() {
      <p class="alert warning">
        "What's planned for {wording.stands_by_owner(forest.plan, forest.owners, @in_the_way)} would break these terms. Some of those years have to move before the last owner can agree."
      </p>
    }
    <ul class="list">
      for owner in forest.owners {
        <li>
          <div>
            <Person email={forest.emails[owner.id]}>
              <OwnerName forest={forest} owner_id={owner.id}/>
            </Person>
          </div>
          if proposal.agreed_ids.has(owner.id) {
            <span class="badge success">"Agreed"</span>
          } else {
            <span class="badge">"Not yet"</span>
          }
        </li>
      }
    </ul>
    <Answers forest={forest} proposal={proposal} watch={watch}/>
  </div>
}

view Answers(forest: ShownForest, proposal: Proposal, watch: endings.watch<Offer>) {
  live decision = calls.deciding_on(proposal.terms)
  live is_mine = proposal.proposer_id == forest.my_id

  fn turn_down() {
    await watch.end([Offer.of(proposal)], () => {
      await Server.agreement.turn_down(forest.id, @decision.seen)
    })
  }

  <div class="row">
    <Agreement key={watch.stops} forest={forest} proposal={proposal} watch={watch}/>
    if forest.standing.is_owner or @is_mine {
      <button on.click={await turn_down()}>
        if @is_mine { "Withdraw proposal" } else { "Turn down" }
      </button>
    }
  </div>
}

// Its decision also stops a press after the terms have changed. So it's keyed to start over when
// the watch stops one, or one new proposal would stop two.
view Agreement(forest: ShownForest, proposal: Proposal, watch: endings.watch<Offer>) {
  live decision = calls.deciding_on(proposal.terms)

  fn agree() {
    offer = Offer.of(proposal)
    await watch.agree(
      offer,
      [offer],
      "agree",
      _ => "The proposal has changed. Read the new one first.",
      () => await Server.agreement.agree(forest.id, @decision.seen),
    )
  }

  if can_agree(forest) {
    <AgreeButton watch={watch} id="agree" on.click={await agree()}>
      if forest.awaits_my_answer() { "I agree" } else { "Put into force" }
    </AgreeButton>
  }
}

// Everyone has agreed already if the surveyor removes the only owner who hadn't. One of them then
// still has to put it into force.
fn can_agree(forest: ShownForest) -> Bool {
  proposal = forest.proposal else return false
  is_unanimous = forest.owners.all(owner => proposal.agreed_ids.has(owner.id))
  forest.awaits_my_answer() or (forest.standing.is_owner and is_unanimous)
}
