// The sketch map, with one year's clearings on it. Its parts go inside an <svg>, whose units are
// meters.
import ../../share/clearings { Clearing }
import ../../share/plan { Stand, Trees }
import ../../share/shown_forest { ShownForest }
import ../../share/wording
import ./geometry { Frame }
import ./labels { text_scale }
import ./sketch { Patch, Sketch }

// A whole map that's only to look at.
pub view StillMap(forest: ShownForest, clearings: List<Clearing>, is_labeled: Bool = false) {
  live drawing = Sketch.of(forest.plan)
  live frame = @drawing.frame(20.0)

  <div class="map">
    <svg
      class="drawing"
      aria-hidden="true"
      viewBox="{@frame.left} {@frame.top} {@frame.width} {@frame.height}"
    >
      <Ground forest={forest} drawing={@drawing} clearings={clearings}/>
      if is_labeled {
        <AreaTags forest={forest} drawing={@drawing} clearings={clearings} frame={@frame}/>
        <Markers forest={forest} drawing={@drawing} frame={@frame}/>
      }
    </svg>
  </div>
}

// The stands themselves. Each clearing is outlined and then painted over, which leaves a line only
// round its outer edge.
pub view Ground(forest: ShownForest, drawing: Sketch, clearings: List<Clearing> = []) {
  for id, patch in drawing.patches key id {
    trees = forest.plan.stands.get(id)?.trees else continue
    <polygon class="wood wood-{trees.name}" points={points(patch)}/>
    <polygon class="texture" fill={texture(trees)} points={points(patch)}/>
  }
  for clearing in clearings key clearing.stand_ids[0] {
    patches = clearing.stand_ids.filter_map(id => drawing.patches.get(id))
    <g class="clearing" class.over={forest.is_over_limit(clearing.area)}>
      for patch in patches { <polygon class="rim" points={points(patch)}/> }
      for patch in patches {
        <polygon class="open" points={points(patch)}/>
        <polygon class="texture" fill="url(#stumps)" points={points(patch)}/>
      }
    </g>
  }
  for (a, b) in drawing.links key (a, b) {
    from = drawing.patches.get(a) else continue
    to = drawing.patches.get(b) else continue
    <line
      class="far-border"
      x1={from.middle.x}
      y1={from.middle.y}
      x2={to.middle.x}
      y2={to.middle.y}
    />
  }
}

// Each kind of tree has a mark, as on a survey map. The layout draws these once, for every map.
pub view Textures() {
  <svg class="textures" aria-hidden="true">
    for trees in Trees.all {
      <pattern id={trees.name} width="44" height="44" patternUnits="userSpaceOnUse">
        <path class="tree" d={mark(trees)} transform="translate(11 12)"/>
        <path
          class="tree"
          d={mark(if trees is :mixed { :birch } else { trees })}
          transform="translate(33 34)"
        />
      </pattern>
    }
    <pattern id="stumps" width="22" height="22" patternUnits="userSpaceOnUse">
      <circle class="stump" cx="5" cy="5" r="1.3"/>
      <circle class="stump" cx="16" cy="16" r="1.3"/>
    </pattern>
  </svg>
}

table texture(trees: Trees) -> Literal {
  :pine   => "url(#pine)"
  :spruce => "url(#spruce)"
  :birch  => "url(#birch)"
  :mixed  => "url(#mixed)"
}

table mark(trees: Trees) -> Literal {
  :spruce or :mixed => "M0-8 5 4H1V7H-1V4H-5Z"
  :pine             => "M0-7 6-1H1V7H-1V-1H-6Z"
  :birch            => "M-1 7V2A4.5 4.5 0 1 1 1 2V7Z"
}

// Lies over a stand, and makes it a button.
pub view Target(forest: ShownForest, stand: Stand, patch: Patch, is_picked: Bool, on.pick) {
  <polygon
    class="target"
    points={points(patch)}
    role="button"
    tabindex="0"
    aria-label="Stand {stand.number}, {forest.owner_name(stand.owner_id)}'s"
    aria-pressed={is_picked}
    on.click={on.pick()}
    on.keydown.enter={on.pick()}
    on.keydown.space.prevent={on.pick()}
  />
}

pub view Highlight(patch: Patch) { <polygon class="highlight" points={points(patch)}/> }

pub view Markers(forest: ShownForest, drawing: Sketch, frame: Frame) {
  for id, patch in drawing.patches key id {
    stand = forest.plan.stands.get(id) else continue
    <Marker forest={forest} stand={stand} patch={patch} frame={frame}/>
  }
}

// A stand's number in its owner's color, over its planned year.
view Marker(forest: ShownForest, stand: Stand, patch: Patch, frame: Frame) {
  <g transform="translate({patch.middle.x} {patch.middle.y}) scale({text_scale(frame)})">
    <g class="marker owner-{forest.owner_color(stand.owner_id)}">
      half = labels.half_marker_width(stand)
      <rect x={-half} y="-12" width={2 * half} height="24" rx="12"/>
      <text class="stand-number" y="4.5">{stand.number}</text>
      if stand.cut_to_come() is some(year) { <text class="stand-year" y="26">"{year}"</text> }
    </g>
  </g>
}

// The area of each clearing that has several stands. Draw these before the markers, so that a tag
// that found no room lies under those.
pub view AreaTags(forest: ShownForest, drawing: Sketch, clearings: List<Clearing>, frame: Frame) {
  for tag in labels.tags(forest.plan, drawing, clearings, frame) {
    <g transform="translate({tag.at.x} {tag.at.y}) scale({text_scale(frame)})">
      <g
        class="area-tag"
        class.over={forest.is_over_limit(tag.area)}
        class.cramped={tag.is_cramped}
      >
        half = labels.half_tag_width(tag.area)
        <rect x={-half} y="-10" width={2 * half} height="20" rx="4"/>
        <text y="4.5">{wording.hectares(tag.area)}</text>
      </g>
    </g>
  }
}

fn points(patch: Patch) -> Text {
  patch.corners.map(corner => "{corner.x.to_fixed(1)},{corner.y.to_fixed(1)}").join(" ")
}
