// What a forest's screens share.
import editing { Draft }
import ../../share/plan { Area }
import ../../share/shown_forest { ShownForest }
import ../../share/wording

pub table Section | label: Str {
  plan            | "Plan"
  moves           | "Joint moves"
  clearings       | "Clearings"
  stands          | "Stands"
  terms           | "Terms"
  owners          | "Owners"
  logbook         | "Logbook"
  settings        | "Settings"
}

pub view ForestFrame(forest: ShownForest, section: Section, children: view()) {
  <title>"{section.label} · {forest.name}"</title>
  <main class="flow forest">
    <header>
      <hgroup>
        <h1>{forest.name}</h1>
        <p>
          "Surveyed by {forest.surveyor}"
          if forest.terms is some(terms) { " · {wording.terms_text(terms)}" }
        </p>
      </hgroup>
    </header>
    <nav class="sections" aria-label="This forest">
      for other in Section.all if other != :settings or forest.standing.is_surveyor {
        <a href="/forests/{forest.id}/{other.name}" aria-current={if other == section { "page" }}>
          {other.label}
          if (other is :terms and forest.awaits_my_answer())
              or (other is :moves and not forest.moves_awaiting_me().is_empty()) {
            <span class="badge warning">"Your turn"</span>
          } else if other is :moves and not forest.moves.is_empty() {
            <span class="badge">"{forest.moves.size} open"</span>
          }
        </a>
      }
    </nav>
    children()
  </main>
}

// An owner's name, after a dot in the color that they have on the map.
pub view OwnerName(forest: ShownForest, owner_id: Str) {
  <span class="owner-name owner-{forest.owner_color(owner_id)}">{forest.owner_name(owner_id)}</span>
}

// Someone's name, which is the children, and their address. A name can be anything, so it's kept
// from changing the direction of what follows it.
pub view Person(email: Str, children: view()) {
  <span class="person"><bdi>children()</bdi>" "<span class="email">{email}</span></span>
}

// A Finnish keyboard has a decimal comma, so this turns that into a point as it's typed.
pub view AreaField(label: Str, edit area: Draft<Area>) {
  <div>
    <label>
      {label}
      <input
        inputmode="decimal"
        required
        value={edit @area}
        on.input={
          typed = @area.text()
          if typed.has(',') { editing.enter(edit @area, typed.replace(",", ".")) }
        }
      />
    </label>
  </div>
}
