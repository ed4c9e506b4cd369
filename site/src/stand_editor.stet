// The surveyor records a stand or corrects one, beside a map that follows what they type.
import calls
import editing { Draft }
import router
import widgets/dialog
import widgets/toasts
import ../../share/plan { Stand, StandNumber }
import ../../share/shown_forest { ShownForest }
import ../../share/survey { Survey }
import ../../src/forests
import ../../src/stands
import ./forest_frame { ForestFrame }
import ./layout { Shell }
import ./sketch
import ./survey_fields { SurveyFields }

view NewStandScreen(id: Text) at "/forests/{id}/new-stand" in Shell {
  live forest = await Server.forests.one(id)

  <ForestFrame forest={@forest} section={:stands}>
    if not @forest.standing.is_surveyor {
      <p class="empty">"Only this forest's surveyor can record stands."</p>
    } else if @forest.owners.is_empty() {
      <p class="empty">
        <a href="/forests/{id}/owners">"Add the owners first, since each stand needs one."</a>
      </p>
    } else {
      <NewStandForm forest={@forest}/>
    }
  </ForestFrame>
}

// It stays open after a save, since stands are usually recorded many at a time.
view NewStandForm(forest: ShownForest) {
  live new_id = (forest.plan.stands.keys().max() else 0) + 1
  var draft = Draft<Survey>.blank().preset((edit new) => {
    if next_number(forest) is some(number) { new.number.set(number) }
    new.spot.set(sketch.free_spot(forest.plan))
  })

  <form
    class="with-aside"
    edits={edit @draft}
    key={forest.id}
    on.submit={
      number = @draft.number.text()
      _ = await Server.stands.add(forest.id, form)
      form.reset()
      toasts.show("Stand {number} is recorded.", :success)
    }
  >
    <SurveyFields forest={forest} id={@new_id} title="A new stand" draft={edit @draft}>
      <button class="primary">"Record stand"</button>
      <button type="button" on.click={router.push("/forests/{forest.id}/stands")}>"Done"</button>
    </SurveyFields>
  </form>
}

fn next_number(forest: ShownForest) -> StandNumber? {
  highest = forest.plan.stands.filter_map((_, stand) => stand.number.to_int()).max() else 0
  StandNumber.of("{highest + 1}")
}

view CorrectionScreen(id: Text, stand_id: Int) at "/forests/{id}/stands/{stand_id}" in Shell {
  live forest = await Server.forests.one(id)

  <ForestFrame forest={@forest} section={:stands}>
    if not @forest.standing.is_surveyor {
      <p class="empty">"Only this forest's surveyor can correct a stand."</p>
    } else if survey.of(@forest.plan, stand_id) is some(saved)
        and @forest.plan.stands.get(stand_id) is some(stand) {
      <CorrectionForm forest={@forest} id={stand_id} stand={stand} saved={saved}/>
    } else {
      <p class="empty">"That stand has been removed."</p>
    }
  </ForestFrame>
}

view CorrectionForm(forest: ShownForest, id: Int, stand: Stand, saved: Survey) {
  var draft = Draft.of(saved)
  live decision = calls.deciding_on(stand)

  fn leave() { router.push("/forests/{forest.id}/stands") }

  fn remove() {
    detail =
      "Its borders and its felling years go with it, so it no longer counts toward any clearing."
    if await dialog.confirm(
      "Remove stand {stand.number}?",
      detail,
      accept: "Remove it",
      is_destructive: true,
    ) {
      await Server.stands.remove(forest.id, id, @decision.seen)
      leave()
    }
  }

  <form
    class="with-aside"
    edits={edit @draft}
    key={id}
    on.submit={
      await Server.stands.correct(forest.id, id, form)
      leave()
    }
  >
    <SurveyFields forest={forest} id={id} title="Stand {stand.number}" draft={edit @draft}>
      <button class="primary">"Save"</button>
      <button type="button" on.click={leave()}>"Cancel"</button>
      <a class="button ghost end" href="/forests/{forest.id}/stands/{id}/split">"Split"</a>
      <button type="button" class="ghost danger" on.click={await remove()}>"Remove"</button>
    </SurveyFields>
  </form>
}
