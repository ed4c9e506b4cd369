// What's beside the map: the stand that has been picked, or else the user's own stands.
import icons { Icon }
import ../../share/plan { Stand, Year }
import ../../share/shown_forest { ShownForest }
import ../../share/wording
import ./forest_frame { OwnerName }
import ./made_cut { MarkButton }
import ./move_form { Wishes }
import ./year_picker { YearPicker }

pub view StandPanel(
  forest: ShownForest,
  id: Int,
  stand: Stand,
  edit trial: Year?,
  on.show: Int,
  on.propose: Wishes,
  on.close,
) {
  live neighbors = forest.plan.neighbors(id)

  task appear { bring_into_view() }

  <div id="stand-panel" class="card stack stand-panel">
    <div class="row">
      <h2 tabindex="-1" autofocus>"Stand {stand.number}"</h2>
      <button class="icon ghost small end" aria-label="Close" on.click={on.close()}>
        <Icon name={icons.x}/>
      </button>
    </div>
    <div class="facts">
      <StandFacts forest={forest} stand={stand}/>
      <p class="muted">
        if @neighbors.is_empty() {
          "It touches no other stand."
        } else {
          "It touches {wording.stands_by_owner(forest.plan, forest.owners, @neighbors)}."
        }
      </p>
    </div>
    if stand.owner_id != forest.my_id {
      <p class="muted">"Only {forest.owner_name(stand.owner_id)} can choose its year."</p>
    } else if forest.terms is some(terms) {
      <YearPicker
        forest={forest}
        terms={terms}
        id={id}
        stand={stand}
        trial={edit @trial}
        on.show={on.show(value)}
        on.propose={on.propose(value)}
      />
    } else {
      <p class="muted">"You can choose its year once the owners have agreed on the terms."</p>
    }
    if forest.standing.is_surveyor {
      <div><a class="button" href="/forests/{forest.id}/stands/{id}">"Correct the record"</a></div>
    }
  </div>
}

pub view StandFacts(forest: ShownForest, stand: Stand) {
  <p>
    <OwnerName forest={forest} owner_id={stand.owner_id}/>
    " · {wording.hectares(stand.area)} · {stand.trees.label} · {schedule(stand)}"
  </p>
}

// On a narrow screen the panel is below the map. This width is that of `.with-aside` in style.css.
pub fn bring_into_view() {
  if not Window.matches_media("(min-width: 60rem)") { Window.scroll_to("stand-panel") }
}

pub view OwnStands(forest: ShownForest, on.pick: Int, on.propose) {
  live own = forest.stands_of(forest.my_id)

  if not @own.is_empty() {
    <div class="card stack">
      <h2>"Your stands"</h2>
      <ul class="list own-stands">
        for id in @own {
          stand = forest.plan.stands.get(id) else continue
          <li>
            <div>
              <strong>"Stand {stand.number}"</strong>
              <small>"{wording.hectares(stand.area)} · {schedule(stand)}"</small>
            </div>
            verb = if stand.cut_to_come() is none { "Choose year" } else { "Change year" }
            <span class="row">
              <button
                class="small"
                aria-label="{verb} for stand {stand.number}"
                on.click={on.pick(id)}
              >
                {verb}
              </button>
              <MarkButton class="small" forest={forest} id={id} stand={stand}/>
            </span>
          </li>
        }
      </ul>
      if forest.can_propose_move() {
        <div><button on.click={on.propose()}>"Propose a joint move"</button></div>
      }
    </div>
  }
}

fn schedule(stand: Stand) -> Text {
  match (stand.felled, stand.cut_to_come()) {
    (some(felled), some(planned)) => "Felled in {felled}, planned for {planned}"
    (some(felled), none) => "Felled in {felled}"
    (none, some(planned)) => "Planned for {planned}"
    (none, none) => "No year yet"
  }
}
