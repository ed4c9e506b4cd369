// The map and the fields that the forms for a new stand, a correction and a split share.
import editing { Draft }
import ../../share/breaches { BrokenCuts }
import ../../share/plan { Plan, Spot, Trees, Year, drops_cut }
import ../../share/shown_forest { ShownForest }
import ../../share/survey { Survey }
import ../../share/wording
import ./forest_frame { AreaField }
import ./forest_map { Ground, Highlight, Markers }
import ./geometry { Point }
import ./layout { Field }
import ./person_field { Choice, PersonField }
import ./sketch { Sketch }
import ./stands_field { StandsField }

// The children are the form's buttons.
pub view SurveyFields(
  forest: ShownForest,
  id: Int,
  title: Str,
  edit draft: Draft<Survey>,
  children: view(),
) {
  // The forest as it would be if the form were saved. A field that's blank gets a stand-in.
  live typed = Survey {
    number: @draft.number.value() else "?",
    owner_id: @draft.owner_id.value() else "",
    area: @draft.area.value() else 1.5,
    trees: @draft.trees.value() else :pine,
    spot: @draft.spot.value() else Spot { east: 0, north: 0 },
    felled: @draft.felled.value() else none,
    neighbors: (@draft.neighbors.value() else []).filter(other => forest.plan.stands.has(other)),
  }

  live gone = (@draft.neighbors.value() else []).filter(other => not forest.plan.stands.has(other))
  live preview = ShownForest { ..forest, plan: survey.applied(forest.plan, id, @typed) }
  live broken = breaches.broken_by(forest.plan, @preview.plan, forest.terms)
  live warning = wording.survey_warning(
    @broken,
    ids => wording.stands_by_owner(@preview.plan, forest.owners, ids),
  )

  <PlacingCard saved={forest.plan} preview={@preview} id={id} spot={edit @draft.spot}>
    "Click where the stand's middle is. The sketch only has to be roughly right."
  </PlacingCard>
  <div class="card stack">
    <h2>{title}</h2>
    <div class="pair">
      <Field label="Number" value={edit @draft.number} required autocomplete="off"/>
      <AreaField label="Area, in hectares" area={edit @draft.area}/>
    </div>
    <OwnerField
      forest={forest}
      chosen_id={@typed.owner_id}
      blank="Choose…"
      value={edit @draft.owner_id}
      required
    />
    <label>
      "Trees"
      <select value={edit @draft.trees}>
        for trees in Trees.all { <option value={trees.name}>{trees.label}</option> }
      </select>
    </label>
    if forest.plan.stands.get(id) is some(was) and was.owner_id != @typed.owner_id {
      if drops_cut(was, @preview.plan.stands[id], forest.this_year) {
        <DueCut
          key={(forest.this_year, was.felled)}
          year={forest.this_year}
          on.made={@draft.felled.set(forest.this_year)}
        >
          if was.felled == forest.this_year {
            "It's recorded as felled this year, and this would take that away. Has it been felled?"
          } else {
            "It's planned for this year, and that goes when it changes hands. Has it been felled?"
          }
        </DueCut>
      }
      if was.cut_to_come() is some(year) and year != forest.this_year and year != @typed.felled {
        <p class="alert warning">
          "It's planned for {year}. That goes when it changes hands, and the new owner chooses afresh."
        </p>
      }
    }
    <NeighborsField plan={@preview.plan} id={id} gone={@gone} part={edit @draft.neighbors}/>
    <Field
      label="Last felled, if it's still growing back"
      inputmode="numeric"
      placeholder="Year"
      value={edit @draft.felled}
    />
    if @warning is some(warning) {
      <Confirmation key={warning} warning={warning} broken={@broken}/>
    }
    <div class="row">children()</div>
  </div>
}

pub view OwnerField(forest: ShownForest, chosen_id: Str, blank: Str, ...PersonField) {
  live owners =
    forest.owners.map(it => Choice { id: it.id, name: it.name, email: forest.emails[it.id] })

  <PersonField
    label="Owner"
    blank={blank}
    choices={@owners}
    chosen_email={forest.emails.get(chosen_id)}
    ...
  />
}

// For a stand that's changing hands in the year of its cut. The server refuses that until it's
// answered. The children ask the question.
pub view DueCut(year: Year, on.made, children: view()) {
  var is_ticked = false

  <div class="alert warning due-cut">
    <p>children()</p>
    <button type="button" class="small" on.click={on.made()}>
      "Yes, record it as felled in {year}"
    </button>
    <label>
      <input type="checkbox" checked={edit @is_ticked} data-never-store=""/>
      "No, the cut hasn't been made"
    </label>
    if @is_ticked { <input type="hidden" name="unmade_cut" value="{year}"/> }
  </div>
}

// Once it's ticked, the form sends the cuts that the warning names. A new warning needs a new tick.
view Confirmation(warning: Str, broken: BrokenCuts) {
  var is_ticked = false

  <div class="alert danger breach">
    <p>"{warning}. The plan will show that until a year is moved."</p>
    <label>
      <input type="checkbox" checked={edit @is_ticked} data-never-store=""/>
      "It's right, so record it anyway"
    </label>
    if @is_ticked {
      for id in broken.over { <input type="hidden" name="confirmed.over" value="{id}"/> }
      for id in broken.further_over {
        <input type="hidden" name="confirmed.further_over" value="{id}"/>
      }
      for id in broken.too_soon {
        <input type="hidden" name="confirmed.too_soon" value="{id}"/>
      }
    }
  </div>
}

// The children say what to click.
pub view PlacingCard(
  saved: Plan,
  preview: ShownForest,
  id: Int,
  edit spot: Draft<Spot>,
  children: view(),
) {
  <div class="card map-card">
    <p class="muted">children()</p>
    <PlacingMap saved={saved} preview={preview} id={id} on.place={@spot.set(value)}/>
    <details>
      <summary>"Type its place instead"</summary>
      <div class="pair">
        <Field label="Meters east" value={edit @spot.east}/>
        <Field label="Meters north" value={edit @spot.north}/>
      </div>
    </details>
  </div>
}

view PlacingMap(saved: Plan, preview: ShownForest, id: Int, on.place: Spot) {
  live drawing = Sketch.of(preview.plan)

  // The frame keeps still while the stand is moved, unless that's typed to somewhere outside it.
  live usual = Sketch.of(saved).frame(130.0)
  live frame = if @drawing.patches.all((_, patch) => @usual.has(patch.middle)) {
    @usual
  } else {
    @drawing.frame(130.0)
  }

  <div class="map">
    <svg
      class="drawing placing"
      role="presentation"
      viewBox="{@frame.left} {@frame.top} {@frame.width} {@frame.height}"
      on.click={
        x = @frame.left + @frame.width * event.x / event.width
        y = @frame.top + @frame.height * event.y / event.height
        on.place(sketch.spot_at(Point { x, y }))
      }
    >
      <Ground forest={preview} drawing={@drawing}/>
      if @drawing.patches.get(id) is some(patch) { <Highlight patch={patch}/> }
      <Markers forest={preview} drawing={@drawing} frame={@frame}/>
    </svg>
  </div>
}

// A missed neighbor would hide a clearing, so this points out any that the map suggests, and stops
// the form while one is typed and not picked. `gone` are those that were chosen and have since been
// removed, which the form still holds.
view NeighborsField(plan: Plan, id: Int, gone: List<Int>, edit part: Draft<List<Int>>) {
  var typed = ""
  live others = plan.stands.keys().filter(other => other != id)
  live chosen = plan.neighbors(id)
  live missed = sketch.lying_against(plan, id).filter(other => not @chosen.has(other))

  <StandsField
    id="neighbors"
    label="Stands that it touches"
    plan={plan}
    choices={@others}
    chosen={plan.in_order(@chosen) + gone}
    label_of={it => if gone.has(it) { "a stand that's gone" } else { wording.stands(plan, [it]) }}
    typed={edit @typed}
    form-part={edit @part}
    form-problem={stands_field.notice(@typed)}
    on.change={@part.set(value.sorted())}
  >
    if not @missed.is_empty() {
      <div class="alert warning suggestion">
        <span>"On the map, it lies against {wording.stands(plan, @missed)}."</span>
        <button type="button" class="small" on.click={@part.set((@chosen + @missed).sorted())}>
          "They touch"
        </button>
      </div>
    }
  </StandsField>
}
