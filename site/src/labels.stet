// How large the map's labels are, and where an area tag can go without covering another. Lengths
// here are in the labels' own units, which `text_scale` turns into meters.
import ../../share/clearings { Clearing }
import ../../share/plan { Hectares, Plan, Stand }
import ../../share/wording
import ./geometry { Frame, Point }
import ./sketch { Sketch }

// Text keeps its size on the screen as the forest grows, until it would crowd the stands.
pub fn text_scale(frame: Frame) -> F64 { min(frame.width / 720.0, 1.7) }

pub fn half_marker_width(stand: Stand) -> Int { max(12, 5 + 4 * stand.number.char_count()) }

pub fn half_tag_width(area: Hectares) -> Int { max(27, 4 * wording.hectares(area).size) }

// forest_map.css makes labels this much larger on a phone.
const phone_growth = 1.55

// `at` is in meters. A tag that `is_cramped` has no room to grow on a phone.
pub data Tag { key stand_id: Int, area: Hectares, at: Point, is_cramped: Bool }

// A tag for each clearing that has several stands, as near as it can be to where the first two
// join.
pub fn tags(plan: Plan, drawing: Sketch, clearings: [Clearing], frame: Frame) -> List<Tag> {
  scale = text_scale(frame)
  edges = frame.scaled(1.0 / scale)
  var taken = drawing.patches.filter_map((id, patch) => {
    marker(try plan.stands.get(id), patch.middle.scaled(1.0 / scale))
  })

  var placed = List<Tag>()
  for clearing in clearings {
    [first, second, ..] = clearing.stand_ids.filter_map(id => drawing.patches.get(id)) else continue
    joint = first.middle.toward(second.middle, 0.5).scaled(1.0 / scale)
    wanted = Label {
      at: joint,
      half_width: F64(half_tag_width(clearing.area)),
      above: 10.0,
      below: 10.0,
    }

    near = taken.filter(it => it.at.distance(joint) < 200.0)
    roomy = free_place(wanted, phone_growth, near, phone_growth, edges)
    label = roomy
      else free_place(wanted, 1.0, near, phone_growth, edges)
      else free_place(wanted, 1.0, near, 1.0, edges)
      else wanted
    taken.push(label)
    placed.push(Tag {
      stand_id: first.id,
      area: clearing.area,
      at: label.at.scaled(scale),
      is_cramped: roomy is none,
    })
  }

  placed
}

// How far a label reaches from the point that it's drawn at.
data Label { at: Point, half_width: F64, above: F64, below: F64 }

// A stand's number and the year under it, with their white edges.
fn marker(stand: Stand, at: Point) -> Label {
  half_width = F64(half_marker_width(stand) + 1)
  if stand.cut_to_come() is none { return Label { at, half_width, above: 13.0, below: 13.0 } }
  Label { at, half_width: max(half_width, 18.0), above: 13.0, below: 31.0 }
}

// The places to try around the one that's wanted, nearest first. They reach far enough to either
// side to pass a marker.
const steps = List
  .filled_by(19 * 13, i => (8 * (i % 19 - 9), 8 * (i / 19 - 6)))
  .sorted_by(((x, y)) => x * x + y * y)

fn free_place(
  wanted: Label,
  growth: F64,
  others: [Label],
  their_growth: F64,
  edges: Frame,
) -> Label? {
  for (right, down) in steps {
    at = Point { x: wanted.at.x + F64(right), y: wanted.at.y + F64(down) }
    (wide, tall) = (wanted.half_width * growth, wanted.above * growth)
    is_clear = others.all(other => {
      (at.x - other.at.x).abs() >= wide + other.half_width * their_growth
        or other.at.y - at.y >= tall + other.above * their_growth
        or at.y - other.at.y >= tall + other.below * their_growth
    })

    if is_clear
        and edges.has(Point { x: at.x - wide, y: at.y - tall })
        and edges.has(Point { x: at.x + wide, y: at.y + tall }) {
      return Label { ..wanted, at }
    }
  }

  none
}
