// The heading and the links that each of a forest's screens has.
import ../../share/shown_forest { ShownForest }

pub table Section | label: Str {
  owners          | "Owners"
  logbook         | "Logbook"
  settings | "Settings"
}

pub view ForestFrame(forest: ShownForest, section: Section, children: view()) {
  <title>"{section.label} · {forest.name}"</title>
  <main class="flow forest">
    <header>
      <hgroup>
        <h1>{forest.name}</h1>
        <p>"Surveyed by {forest.surveyor}"</p>
      </hgroup>
    </header>
    <nav class="sections" aria-label="This forest">
      for other in Section.all if other != :settings or forest.standing.is_surveyor {
        <a href="/forests/{forest.id}/{other.name}" aria-current={if other == section { "page" }}>
          {other.label}
        </a>
      }
    </nav>
    children()
  </main>
}
