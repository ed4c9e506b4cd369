// The surveyor splits a stand in two, beside a map that follows what they type.
import calls { Edit }
import editing { Draft }
import router
import widgets/toasts
import ../../share/plan { Area, Hectares, drops_cut }
import ../../share/shown_forest { ShownForest }
import ../../share/splitting { NewPart, Side, Sides, Whole }
import ../../share/survey { Survey }
import ../../share/wording
import ../../src/forests
import ../../src/stands
import ./forest_frame { AreaField, ForestFrame }
import ./layout { Field, Shell }
import ./sketch
import ./stand_panel { StandFacts }
import ./survey_fields { DueCut, OwnerField, PlacingCard }

view SplitScreen(id: Text, stand_id: Int) at "/forests/{id}/stands/{stand_id}/split" in Shell {
  live forest = await Server.forests.one(id)

  <ForestFrame forest={@forest} section={:stands}>
    if not @forest.standing.is_surveyor {
      <p class="empty">"Only this forest's surveyor can split a stand."</p>
    } else if Whole.of(@forest.plan, stand_id) is some(whole) {
      <SplitForm forest={@forest} id={stand_id} whole={whole}/>
    } else {
      <p class="empty">"That stand has been removed."</p>
    }
  </ForestFrame>
}

view SplitForm(forest: ShownForest, id: Int, whole: Whole) {
  live decision = calls.deciding_on(whole)
  var draft = Draft<NewPart>.blank()
    .preset((edit new) => { new.spot.set(sketch.spot_within(id, whole.stand)) })

  // A neighbor touches both parts until the surveyor says otherwise, even one that's added
  // meanwhile.
  var picked: Sides = Map()
  live sides = Map.of(whole.neighbors, other => (other, @picked.get(other) else Side.both))

  // The forest as it would be if the form were saved. A field that's blank gets a stand-in.
  live typed = NewPart {
    number: @draft.number.value() else "?",
    area: drawn_area(@draft.area.value(), whole.stand.area),
    spot: @draft.spot.value() else whole.stand.spot,
    owner_id: @draft.owner_id.value() else none,
  }

  live part_id = (forest.plan.stands.keys().max() else 0) + 1
  live preview = ShownForest {
    ..forest,
    plan: splitting.applied(forest.plan, id, @part_id, @typed, @sides) else forest.plan,
  }

  fn record_felling() {
    saved = survey.of(forest.plan, id) else return
    change = Edit.of(saved, Survey { ..saved, felled: forest.this_year })
    _ = await Server.stands.correct(forest.id, id, change)
    toasts.show("Stand {saved.number} is recorded as felled in {forest.this_year}.", :success)
  }

  <form
    class="with-aside"
    edits={edit @draft}
    key={id}
    on.submit={
      _ = await Server.stands.split(forest.id, id, @decision.seen, @sides, form)
      router.push("/forests/{forest.id}/stands")
    }
  >
    stand = whole.stand
    <PlacingCard saved={forest.plan} preview={@preview} id={@part_id} spot={edit @draft.spot}>
      "Click where the new part's middle is. Stand {stand.number} stays where it is."
    </PlacingCard>
    <div class="card stack">
      <h2>"Split stand {stand.number}"</h2>
      <div class="facts">
        <StandFacts forest={forest} stand={stand}/>
        <p class="muted">
          "Both parts keep its trees and its last felling, and its year unless the new one changes hands."
        </p>
      </div>
      <div class="pair">
        <Field label="New part's number" value={edit @draft.number} required autocomplete="off"/>
        <AreaField label="Its area, in hectares" area={edit @draft.area}/>
      </div>
      if @draft.area.value() is some(area) and area < stand.area {
        <p role="status">"Stand {stand.number} keeps {wording.hectares(stand.area - area)}."</p>
      }
      <OwnerField
        forest={forest}
        chosen_id={@typed.owner_id else stand.owner_id}
        blank="The same as stand {stand.number}"
        value={edit @draft.owner_id}
      />
      if @preview.plan.stands.get(@part_id) is some(part) {
        if drops_cut(stand, part, forest.this_year) {
          <DueCut key={forest.this_year} year={forest.this_year} on.made={await record_felling()}>
            "Stand {stand.number} is planned for this year, and the new part loses that when it changes hands. Has stand {stand.number} been felled?"
          </DueCut>
        } else if stand.cut_to_come() is some(year) and part.planned is none {
          <p class="alert warning">
            "Stand {stand.number} is planned for {year}. The new part loses that year when it changes hands, and its owner chooses afresh."
          </p>
        }
      }
      if not whole.neighbors.is_empty() {
        <fieldset class="sides">
          <legend>"Which part each neighbor touches"</legend>
          for other in forest.plan.in_order(whole.neighbors) key other {
            <label>
              "Stand {forest.plan.stands[other].number} touches"
              <select value={@sides[other]} on.change={@picked[other] = value}>
                <option value={Side.both.name}>"Both parts"</option>
                <option value={Side.rest.name}>"Only stand {stand.number}"</option>
                <option value={Side.part.name}>"Only the new part"</option>
              </select>
            </label>
          }
        </fieldset>
      }
      <div class="row">
        <button class="primary">"Split stand"</button>
        <button type="button" on.click={router.push("/forests/{forest.id}/stands/{id}")}>
          "Cancel"
        </button>
      </div>
    </div>
  </form>
}

// The map shows half of the stand as the new part, until it's given an area that leaves a rest.
fn drawn_area(typed: Area?, whole: Area) -> Area {
  if typed is some(area) and area < whole { area } else { Hectares.units(whole.units.ceil_div(2)) }
}
