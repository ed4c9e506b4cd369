// Who owns land in a forest, and who surveys it. The surveyor adds and removes the owners here.
import widgets/dialog
import widgets/toasts
import ../../share/shown_forest { Owner, ShownForest }
import ../../share/wording
import ../../src/forests
import ../../src/owners
import ../../src/people
import ./forest_frame { ForestFrame, OwnerName, Person }
import ./layout { Field, Shell }

view OwnersScreen(id: Text) at "/forests/{id}/owners" in Shell {
  live forest = await Server.forests.one(id)

  <ForestFrame forest={@forest} section={:owners}>
    <div class="with-aside">
      <section class="stack">
        <h2>"Owners"</h2>
        if @forest.owners.is_empty() {
          <p class="empty">"Add the owners first, and then record their stands."</p>
        }
        <ul class="list owners" tabindex="-1">
          for owner in @forest.owners { <OwnerRow forest={@forest} owner={owner}/> }
        </ul>
        <h2>"Surveyor"</h2>
        <p class="surveyor">
          <Person email={@forest.emails[@forest.surveyor_id]}>
            <strong>{@forest.surveyor}</strong>
          </Person>
        </p>
      </section>
      if @forest.standing.is_surveyor {
        <aside class="stack"><NewOwnerForm forest_id={id}/></aside>
      }
    </div>
  </ForestFrame>
}

view OwnerRow(forest: ShownForest, owner: Owner) {
  live theirs = forest.stands_of(owner.id)

  <li>
    <div>
      <Person email={forest.emails[owner.id]}>
        <strong><OwnerName forest={forest} owner_id={owner.id}/></strong>
      </Person>
      <small>
        if @theirs.is_empty() {
          "No stands yet"
        } else {
          "{wording.hectares(forest.plan.area_of(@theirs))} in {wording.stands(forest.plan, @theirs)}"
        }
      </small>
    </div>
    if forest.standing.is_surveyor { <Account id={owner.id}/> }
    if forest.standing.is_surveyor and @theirs.is_empty() {
      <button
        class="ghost small"
        aria-label="Remove {owner.name}"
        on.click={
          question = "Remove {owner.name} from {forest.name}?"
          detail = "They'll no longer see this forest, or have a say in its terms."
          if await dialog.confirm(question, detail, accept: "Remove", is_destructive: true) {
            await Server.owners.remove(forest.id, owner.id)
          }
        }
      >
        "Remove"
      </button>
    }
  </li>
}

// An owner who can't sign in can't agree to terms, so the surveyor needs to see that.
view Account(id: Text) {
  live everyone = Server.people.list()

  if @everyone is some(listed) and listed.first_where(it => it.id == id) is some(person) {
    if person.is_disabled {
      <span class="badge danger">"Disabled"</span>
    } else if person.is_invited {
      <span class="badge warning">"Invited"</span>
    }
  }
}

view NewOwnerForm(forest_id: Text) {
  <form
    class="card"
    on.submit={
      is_invited = await Server.owners.add(forest_id, form)
      form.reset()
      toasts.show(if is_invited { "Added, and invited by email." } else { "Added." }, :success)
    }
  >
    <hgroup>
      <h2>"Add an owner"</h2>
      <p>"If they have no account yet, they're invited by email."</p>
    </hgroup>
    <Field label="Their name" name="name" required autocomplete="off"/>
    <Field label="Their email" name="email" type="email" required autocomplete="off"/>
    <footer><button class="primary">"Add owner"</button></footer>
  </form>
}
