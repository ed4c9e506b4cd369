// The first screen, which lists the user's forests.
import router
import ../../share/shown_forest { ShownForest }
import ../../src/account
import ../../src/forests
import ./layout { Field, Shell }

view HomeScreen() at "/" in Shell {
  live mine = await Server.forests.mine()
  live is_staff = await Server.account.is_staff()

  <title>"Your forests"</title>
  <main class="flow">
    <h1>"Your forests"</h1>
    if @mine.is_empty() and not @is_staff {
      <p class="empty">
        "You aren't in a felling plan yet. Ask your surveyor to add you, by the email address that you sign in with."
      </p>
    }
    <ul class="forests">
      for forest in @mine { <ForestCard forest={forest}/> }
    </ul>
    if @is_staff { <NewForestForm/> }
  </main>
}

view ForestCard(forest: ShownForest) {
  <li class="card">
    <h2><a href="/forests/{forest.id}/plan">{forest.name}</a></h2>
    <p class="muted">"Surveyed by {forest.surveyor}"</p>
  </li>
}

view NewForestForm() {
  <form
    class="card"
    on.submit={
      id = await Server.forests.start(form)
      router.push("/forests/{id}/owners")
    }
  >
    <hgroup>
      <h2>"A new forest"</h2>
      <p>"Adjoining parcels whose owners will plan their cuts together. You'll be its surveyor."</p>
    </hgroup>
    <Field label="Name of the forest" name="name" required autocomplete="off"/>
    <footer><button class="primary">"Start a forest"</button></footer>
  </form>
}
