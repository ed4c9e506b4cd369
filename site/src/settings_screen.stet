// The surveyor renames a forest, hands it over, or deletes one that's empty.
import editing { Draft }
import router
import widgets/dialog
import widgets/toasts
import ../../share/shown_forest { ShownForest }
import ../../src/forests
import ../../src/people
import ./forest_frame { ForestFrame }
import ./layout { Field, Shell }
import ./person_field { Choice, PersonField }

view SettingsScreen(id: Text) at "/forests/{id}/settings" in Shell {
  live forest = await Server.forests.one(id)

  <ForestFrame forest={@forest} section={:settings}>
    if @forest.standing.is_surveyor {
      <div class="columns settings">
        <NameForm forest={@forest}/>
        <HandOverForm forest={@forest}/>
        <Deletion forest={@forest}/>
      </div>
    } else {
      <p class="empty">"Only this forest's surveyor can change its settings."</p>
    }
  </ForestFrame>
}

view NameForm(forest: ShownForest) {
  var draft = Draft<forests.ForestName>.of(forest.name)

  <form
    class="card"
    edits={edit @draft}
    key={forest.id}
    on.submit={await Server.forests.rename(forest.id, form)}
  >
    <h2>"Name"</h2>
    <Field label="Name of the forest" value={edit @draft} required/>
    <button>"Rename"</button>
  </form>
}

view HandOverForm(forest: ShownForest) {
  var chosen_id = ""
  live everyone = Server.people.list()
  live others = (@everyone else []).filter(person => {
    person.role != :owner and not person.is_disabled and person.id != forest.surveyor_id
  })

  <form
    class="card"
    on.submit={
      await Server.forests.hand_over(forest.id, form)
      toasts.show("The forest has been handed over.", :success)
      router.push("/")
    }
  >
    <h2>"Surveyor"</h2>
    <PersonField
      label="New surveyor"
      blank="Choose…"
      choices={@others.map(it => Choice { id: it.id, name: it.name, email: it.email })}
      chosen_email={@others.first_where(it => it.id == @chosen_id)?.email}
      name="surveyor_id"
      value={edit @chosen_id}
      required
    />
    <small class="muted">"They take the place of {forest.surveyor}."</small>
    <button>"Hand over"</button>
  </form>
}

view Deletion(forest: ShownForest) {
  <div class="card stack">
    <h2>"Delete"</h2>
    <p class="muted">"A forest can be deleted once it has no owners. Its logbook goes with it."</p>
    <div>
      <button
        class="danger"
        disabled={not forest.owners.is_empty()}
        on.click={
          if await dialog.confirm(
            "Delete {forest.name}?",
            accept: "Delete it",
            is_destructive: true,
          ) {
            await Server.forests.delete(forest.id)
            router.push("/")
          }
        }
      >
        "Delete this forest"
      </button>
    </div>
  </div>
}
