// The first screen, which lists the user's forests.
import router
import ../../share/clearings
import ../../share/shown_forest { ShownForest }
import ../../share/wording
import ../../src/account
import ../../src/forests
import ./forest_map { StillMap }
import ./layout { Field, Shell }
import ./next_step

view HomeScreen() at "/" in Shell {
  live mine = await Server.forests.mine()
  live is_staff = await Server.account.is_staff()

  <title>"Your forests"</title>
  <main class="flow">
    <h1>"Your forests"</h1>
    if @mine.is_empty() and not @is_staff {
      <p class="empty">
        "You aren't in a felling plan yet. Ask your surveyor to add you, by the email address that you sign in with."
      </p>
    }
    <div class="forests">
      for forest in @mine { <ForestCard forest={forest}/> }
      if @is_staff { <NewForestForm/> }
    </div>
  </main>
}

view ForestCard(forest: ShownForest) {
  live ids = forest.plan.stands.keys()
  live open_now = forest.terms.map(
    terms => clearings.in_year(forest.plan, forest.this_year, terms.regrowth_years)
  )

  <article class="card">
    <StillMap forest={forest} clearings={@open_now else []}/>
    <h2><a href="/forests/{forest.id}/plan">{forest.name}</a></h2>
    <p class="muted">
      "{wording.hectares(forest.plan.area_of(@ids))} · {@ids.size.with_noun("stand", "stands")} · "
      {forest.owners.size.with_noun("owner", "owners")}
    </p>
    if next_cut(forest) is some((year, number)) {
      <p>"Your next cut is stand {number}, in {year}."</p>
    }
    for step in next_step.all(forest) key step.button {
      <p class="status" class.danger={step.is_urgent} class.warning={not step.is_urgent}>
        {step.text}
      </p>
    }
  </article>
}

fn next_cut(forest: ShownForest) -> (Int, Text)? {
  own = forest.stands_of(forest.my_id).map(id => forest.plan.stands[id])
  cuts = own.filter_map(stand => (Int(try stand.cut_to_come()), Text(stand.number)))
  cuts.min_by(((year, _)) => year)
}

view NewForestForm() {
  <form
    class="card new-forest"
    on.submit={
      id = await Server.forests.start(form)
      router.push("/forests/{id}/plan")
    }
  >
    <hgroup>
      <h2>"A new forest"</h2>
      <p>"Adjoining parcels whose owners will plan their cuts together. You'll be its surveyor."</p>
    </hgroup>
    <Field label="Name of the forest" name="name" required autocomplete="off"/>
    <footer><button class="primary">"Start a forest"</button></footer>
  </form>
}
