// A forest's main screen: the map in any year to come, and that year's clearings.
import icons { Icon }
import extra/zoomable { Zoomable }
import ../../share/clearings { Clearing }
import ../../share/joint
import ../../share/limit
import ../../share/plan { Year }
import ../../share/shown_forest { ShownForest }
import ../../share/wording
import ../../src/forests
import ./endings
import ./forest_frame { ForestFrame, OwnerName }
import ./forest_map { AreaTags, Ground, Markers, Target }
import ./layout { Shell }
import ./move_card { MoveCard }
import ./move_form { MoveForm, Wishes }
import ./next_step { NextStepNotice }
import ./outlook
import ./sketch { Sketch }
import ./stand_panel { OwnStands, StandPanel }
import ./timeline { Timeline }

// The year, the picked stand and the joint move that's being previewed are kept in the address, so
// a link shows a neighbor the same thing.
view PlanScreen(
  id: Text,
  edit year: Int? = none,
  edit stand: Int? = none,
  edit move: Int? = none,
  edit propose: Bool = false,
) at "/forests/{id}/plan" in Shell {
  live forest = await Server.forests.one(id)

  <ForestFrame forest={@forest} section={:plan}>
    <NextStepNotice forest={@forest}/>
    if @forest.plan.stands.is_empty() {
      <p class="empty">"The map appears here once the surveyor has recorded some stands."</p>
    } else {
      <Planner
        forest={@forest}
        year={edit @year}
        picked={edit @stand}
        move_id={edit @move}
        is_proposing={edit @propose}
      />
    }
  </ForestFrame>
}

view Planner(
  forest: ShownForest,
  edit year: Int?,
  edit picked: Int?,
  edit move_id: Int?,
  edit is_proposing: Bool,
) {
  // The year that the picked stand's owner is trying. All but the stand's own panel show the forest
  // as if it were saved.
  var trial: Year? = none
  live move = if @picked is none and @move_id is some(id) { forest.moves.get(id) } else { none }
  live watch =
    endings.watch(forest.moves.keys(), forest.moves_awaiting_me().filter(id => id == @move_id))

  // The joint move that the user is putting together. That, or an open one, is shown in the same
  // way.
  var wishes: Wishes = Map()
  live shifts = if @is_proposing {
    some(move_form.shifts_for(forest.plan, @wishes))
  } else {
    @move?.shifts
  }

  live preview = if @shifts is some(moved) {
    ShownForest { ..forest, plan: joint.with_years(forest.plan, moved) }
  } else {
    with_trial(forest, @picked, @trial)
  }

  live drawing = Sketch.of(forest.plan)
  live years = outlook.years(@preview)
  live last_year = @years.last()?.year else forest.this_year
  live shown_year = (@year else forest.this_year).clamp(forest.this_year, @last_year)
  live clearings = @years.get(@shown_year - forest.this_year)?.clearings else []

  live marked = if @is_proposing {
    @wishes.keys()
  } else {
    @move?.shifts.keys() else [@picked].filter_map(id => id)
  }

  // A trial belongs to one stand, however another comes to be picked.
  task drop_trial {
    restart on @picked

    @trial = none
  }

  fn pick(id: Int) {
    if @is_proposing {
      if not @wishes.has(id) { @wishes[id] = none }
    } else if @picked == id {
      stand_panel.bring_into_view()
    } else {
      @picked = id
    }
  }

  <div class="with-aside">
    <section class="card map-card" aria-label="Map">
      if forest.terms is some(terms) {
        <YearStepper
          year={@shown_year}
          first={forest.this_year}
          last={@last_year}
          is_trial={if @shifts is some(moved) { not moved.is_empty() } else { @trial is not none }}
          on.show={@year = value}
        />
        <Timeline
          forest={@preview}
          limit={terms.largest_clearing}
          years={@years}
          shown={@shown_year}
          on.show={@year = value}
        />
      }
      <PlanMap
        forest={@preview}
        drawing={@drawing}
        clearings={@clearings}
        marked={@marked}
        on.pick={pick(value)}
      />
      <Legend forest={forest} has_links={not @drawing.links.is_empty()}/>
    </section>
    <aside class="stack">
      if @is_proposing {
        <MoveForm
          forest={forest}
          wishes={edit @wishes}
          on.show={@year = value}
          on.close={(@is_proposing, @wishes) = (false, Map())}
        />
      } else if @picked is some(id) and forest.plan.stands.get(id) is some(stand) {
        <StandPanel
          key={id}
          forest={forest}
          id={id}
          stand={stand}
          trial={edit @trial}
          on.show={@year = value}
          on.propose={(@wishes, @is_proposing, @trial) = (value, true, none)}
          on.close={@picked = none}
        />
      } else if @move_id is some(id) and @move is some(open) {
        <MoveCard key={id} forest={forest} id={id} move={open} watch={@watch}>
          <button class="icon ghost small end" aria-label="Close" on.click={@move_id = none}>
            <Icon name={icons.x}/>
          </button>
        </MoveCard>
      } else {
        <OwnStands forest={forest} on.pick={@picked = value} on.propose={@is_proposing = true}/>
      }
      if forest.terms is not none {
        <YearsClearings forest={@preview} year={@shown_year} clearings={@clearings}/>
      }
    </aside>
  </div>
}

fn with_trial(forest: ShownForest, picked: Int?, trial: Year?) -> ShownForest {
  (some(id), some(year)) = (picked, trial) else return forest
  if forest.plan.stands.get(id)?.owner_id != forest.my_id { return forest }
  ShownForest { ..forest, plan: limit.with_year(forest.plan, id, year) }
}

view YearStepper(year: Int, first: Int, last: Int, is_trial: Bool, on.show: Int) {
  <div class="row stepper">
    <h2>"The forest in {year}"</h2>
    <button
      class="icon ghost small"
      aria-label="Year before"
      disabled={year <= first}
      on.click={on.show(year - 1)}
    >
      <Icon name={icons.chevron_left}/>
    </button>
    <button
      class="icon ghost small"
      aria-label="Year after"
      disabled={year >= last}
      on.click={on.show(year + 1)}
    >
      <Icon name={icons.chevron_right}/>
    </button>
    if is_trial { <span class="badge warning">"Not saved"</span> }
    <small class="muted end wide-only">"Each bar is that year's largest clearing"</small>
  </div>
}

view PlanMap(
  forest: ShownForest,
  drawing: Sketch,
  clearings: List<Clearing>,
  marked: List<Int>,
  on.pick: Int,
) {
  live frame = drawing.frame(20.0)

  <div class="map fitted">
    <Zoomable label="Sketch map of the stands" fills={true}>
      <svg class="drawing" viewBox="{@frame.left} {@frame.top} {@frame.width} {@frame.height}">
        <Ground forest={forest} drawing={drawing} clearings={clearings}/>
        for id, patch in drawing.patches key id {
          stand = forest.plan.stands.get(id) else continue
          <Target
            forest={forest}
            stand={stand}
            patch={patch}
            is_picked={marked.has(id)}
            on.pick={on.pick(id)}
          />
        }
        <AreaTags forest={forest} drawing={drawing} clearings={clearings} frame={@frame}/>
        <Markers forest={forest} drawing={drawing} frame={@frame}/>
      </svg>
    </Zoomable>
  </div>
}

view Legend(forest: ShownForest, has_links: Bool) {
  <div class="legend">
    for owner in forest.owners { <OwnerName forest={forest} owner_id={owner.id}/> }
    <span class="end">
      if has_links { <span class="swatch dashed">"Also touch"</span> }
      <span class="swatch">"Open"</span><span class="swatch over">"Over the limit"</span>
    </span>
  </div>
}

view YearsClearings(forest: ShownForest, year: Int, clearings: List<Clearing>) {
  <div class="card stack">
    <h2>"Clearings in {year}"</h2>
    if clearings.is_empty() {
      <p class="muted">"No stand is open in {year}."</p>
    } else {
      <ul class="list clearings">
        for clearing in clearings key clearing.stand_ids[0] {
          <li>
            <div>
              <strong>{wording.hectares(clearing.area)}</strong>
              <small>
                {wording.stands_by_owner(forest.plan, forest.owners, clearing.stand_ids)}
              </small>
            </div>
            if forest.is_over_limit(clearing.area) {
              <span class="badge danger">"Over the limit"</span>
            } else if clearing.stand_ids.size > 1 {
              <span class="badge warning">"Joined"</span>
            }
          </li>
        }
      </ul>
    }
  </div>
}
