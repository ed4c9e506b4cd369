// An owner puts a joint move together, sees what it would lead to, and proposes it.
import router
import widgets/toasts
import ../../share/joint { Shift, Shifts, max_moved_stands }
import ../../share/plan { Plan, Stand, Year, years_ahead }
import ../../share/shown_forest { ShownForest }
import ../../share/wording
import ../../src/moves
import ./forest_frame { OwnerName }
import ./made_cut { MoveQuestions }
import ./move_card
import ./seen_areas
import ./stands_field { StandsField }

// The stands of a move that's being put together, by id, each with its new year once it has one.
pub type Wishes = Map<Int, Year?>

// This leaves out a stand that has no new year yet, or has been removed.
pub fn shifts_for(plan: Plan, wishes: Wishes) -> Shifts {
  Map.of_pairs(wishes.filter_map((id, year) => (id, Shift.of(try plan.stands.get(id), try year))))
}

// `on.show` is given the year that's most worth looking at.
pub view MoveForm(forest: ShownForest, edit wishes: Wishes, on.show: Int, on.close) {
  var typed = ""
  live all_ids = forest.plan.stands.keys()
  live ids = @wishes.keys().filter(id => forest.plan.stands.has(id))
  live shifts = shifts_for(forest.plan, @wishes)
  live missing = what_is_missing(forest, @ids, @shifts, @typed)
  live why_not = if @missing is none { move_card.misfit(forest, @shifts) } else { none }
  live others = @shifts.keys().filter(id => @shifts[id].owner_id != forest.my_id)
  live seen = seen_areas.remember(forest.plan, @ids)

  // The move that the user is being asked about, as it was when they pressed the button.
  var asked: Shifts? = none

  fn set_year(id: Int, year: Year?) {
    @wishes[id] = year
    if year is some(shown) { on.show(shown) }
  }

  fn propose(sent: Shifts, unmade_cut: Year? = none) {
    @asked = none
    id = await Server.moves.propose(forest.id, sent, @seen.areas, unmade_cut) catch error {
      if error.code == "stand_changed" { @seen.forget() }
      if error.code != "cut_may_be_made" { fail error }
      @asked = sent
      return
    }

    if sent.all((_, shift) => shift.owner_id == forest.my_id) {
      toasts.show("The new years are saved.", :success)
      await on.close()
    } else {
      toasts.show("Joint move {id} is proposed.", :success)
      router.push("/forests/{forest.id}/moves")
    }
  }

  <div class="card stack move move-form" data-never-store="">
    <h2 tabindex="-1" autofocus>"A joint move"</h2>
    <StandsField
      id="moved-stands"
      label="Stands to move"
      plan={forest.plan}
      choices={@all_ids}
      chosen={@ids}
      label_of={id => with_owner(forest, id)}
      typed={edit @typed}
      on.change={@wishes = Map.of(value, id => (id, @wishes.get(id) else none))}
    />
    <ul class="list">
      for id in @ids {
        stand = forest.plan.stands.get(id) else continue
        year = @wishes.get(id) else none
        <WishRow forest={forest} stand={stand} year={year} on.change={set_year(id, value)}/>
      }
    </ul>
    <div class="move-verdict" role="status">
      if @missing is some(hint) {
        <p class="muted">{hint}</p>
      } else if @why_not is some(why) {
        <p class="alert danger">{why}</p>
      } else if @others.is_empty() {
        <p class="alert success">"These years fit together."</p>
      } else {
        <p class="alert success">
          "These years fit together. They'll be saved once that's agreed for {wording.stands_by_owner(forest.plan, forest.owners, @others)}."
        </p>
      }
    </div>
    <div class="row">
      <button
        class="primary"
        disabled={@missing is not none or @why_not is not none}
        on.click={await propose(@shifts)}
      >
        if @missing is none and @others.is_empty() {
          "Save these years"
        } else {
          "Propose this move"
        }
      </button>
      <button class="ghost" on.click={on.close()}>"Cancel"</button>
    </div>
  </div>
  if @asked is some(sent) {
    <MoveQuestions
      forest={forest}
      shifts={sent}
      on.confirm={await propose(sent, value)}
      on.close={@asked = none}
    />
  }
}

fn what_is_missing(forest: ShownForest, ids: [Int], shifts: Shifts, typed: Str) -> Text? {
  if stands_field.notice(typed) is some(notice) { return notice }
  if not (2 <= ids.size <= max_moved_stands) {
    return "Choose 2 to {max_moved_stands} stands, here or on the map."
  }

  if not ids.any(id => forest.plan.stands[id].owner_id == forest.my_id) {
    return "At least one of the stands has to be your own."
  }

  undecided = ids.filter(id => not shifts.has(id) or shifts[id].from == shifts[id].to)
  if undecided.is_empty() { return none }
  "Choose a new year for {wording.stands(forest.plan, undecided)}."
}

fn with_owner(forest: ShownForest, id: Int) -> Text {
  stand = forest.plan.stands[id]
  "stand {stand.number} ({forest.owner_name(stand.owner_id)})"
}

view WishRow(forest: ShownForest, stand: Stand, year: Year?, on.change: Year?) {
  live choices = List.filled_by(years_ahead, i => Year(forest.this_year + i))

  <li>
    <div>
      <strong>"Stand {stand.number}"</strong>
      <small>
        <OwnerName forest={forest} owner_id={stand.owner_id}/>
        " · {wording.hectares(stand.area)}"
        if stand.cut_to_come() is some(from) { " · now {from}" } else { " · no year yet" }
      </small>
    </div>
    <select
      aria-label="New year for stand {stand.number}"
      value={year}
      on.change={on.change(value)}
    >
      <option value="">"Choose…"</option>
      for choice in @choices key choice {
        <option value="{choice}" disabled={choice == stand.cut_to_come()}>"{choice}"</option>
      }
    </select>
  </li>
}
