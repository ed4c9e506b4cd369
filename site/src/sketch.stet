// Draws a map from just each stand's area and the spot where its middle is. A stand starts as a
// rough disk, and is cut back where another is in its way. Recorded neighbors share that edge, and
// any others leave a strip between them, so the map never shows a border that isn't in the records.
import ../../share/plan { Plan, Spot, Stand }
import ./geometry { Frame, Line, Point }

pub data Patch { key id: Int, corners: List<Point>, middle: Point }

// `links` are the neighbors that lie too far apart on the map to share an edge.
pub data Sketch { patches: Map<Int, Patch>, links: List<(Int, Int)> }

const half_strip = 7.0

// A disk reaches past its true size, since its neighbors cut so much of it away.
const reach = 1.4

pub fn Sketch.of(plan: Plan) -> Sketch {
  disks = Map.of_pairs(plan.stands.map((id, stand) => (id, Disk(id, stand))))
  patches =
    Map.of_pairs(disks.map((id, disk) => (id, disk.patch(disks, other => plan.touch(id, other)))))

  var links = List<(Int, Int)>()
  for (a, b) in plan.borders {
    if not meet(disks[a], disks[b], patches[a], patches[b]) { links.push((a, b)) }
  }

  Sketch { patches, links }
}

pub fn Sketch.frame(self, margin: F64) -> Frame {
  Frame.around(@patches.values().flat_map(patch => patch.corners), margin)
}

// The stands that this one lies against on the map, whether or not they're recorded as neighbors.
pub fn lying_against(plan: Plan, id: Int) -> List<Int> {
  disks = Map.of_pairs(plan.stands.map((other, stand) => (other, Disk(other, stand))))
  own = disks.get(id) else return []
  own_patch = own.patch(disks, _ => true)
  disks.filter_map((other, disk) => {
    if own.is_near(disk) and meet(own, disk, own_patch, disk.patch(disks, _ => true)) {
      other
    } else {
      none
    }
  })
}

pub fn point_of(spot: Spot) -> Point { Point { x: F64(spot.east), y: -F64(spot.north) } }

pub fn spot_at(point: Point) -> Spot {
  Spot {
    east: point.x.round().to_int_clamped(-20_000, 20_000),
    north: (-point.y).round().to_int_clamped(-20_000, 20_000),
  }
}

// A free spot to the east of every stand, where a new one starts out.
pub fn free_spot(plan: Plan) -> Spot {
  disks = plan.stands.map((id, stand) => Disk(id, stand))
  last = disks.max_by(disk => disk.center.x + disk.radius) else return Spot { east: 0, north: 0 }
  spot_at(Point { x: last.center.x + last.radius + 70.0, y: last.center.y })
}

// A spot in the southern half of a stand, where a part that's split off it starts out.
pub fn spot_within(id: Int, stand: Stand) -> Spot {
  Disk { center, radius, .. } = Disk(id, stand)
  spot_at(Point { x: center.x, y: center.y + 0.8 * radius })
}

data Disk { id: Int, center: Point, radius: F64 }

fn Disk.new(id: Int, stand: Stand) -> Disk {
  // Each is nudged by less than a meter, so that two on the same spot still have a line between
  // them.
  Point { x, y } = point_of(stand.spot)
  square_meters = F64(stand.area.units) * 100.0
  Disk {
    id,
    center: Point { x: x + 0.4 / F64(id + 1), y },
    radius: (square_meters / 3.1416).sqrt(),
  }
}

fn Disk.is_near(self, other: Disk) -> Bool {
  other.id != @id
    and @center.distance(other.center) < (@radius + other.radius) * reach + 2.0 * half_strip
}

fn Disk.patch(self, disks: Map<Int, Disk>, is_neighbor: fn(Int) -> Bool) -> Patch {
  var corners = @outline()
  for _, other in disks {
    if not @is_near(other) { continue }
    gap = if is_neighbor(other.id) {
      0.0
    } else {
      min(half_strip, @center.distance(other.center) / 10.0)
    }

    corners = @boundary(other).cut(corners, gap)
  }

  Patch { id: @id, middle: geometry.middle(corners), corners }
}

// The id makes each outline uneven in its own way.
fn Disk.outline(self) -> List<Point> {
  List.filled_by(9, i => {
    angle = F64(i) * 6.2832 / 9.0 + F64(@id)
    length = @radius * reach * (0.93 + 0.07 * F64(@id * 5 + i * i * 3).sin())
    Point { x: @center.x + length * angle.cos(), y: @center.y + length * angle.sin() }
  })
}

// The line between two disks. It gives the larger more room, but leaves each its own center.
fn Disk.boundary(self, other: Disk) -> Line {
  apart = @center.distance(other.center)
  lead = (@radius * @radius - other.radius * other.radius) / (2.0 * apart * apart)
  Line {
    at: @center.toward(other.center, (0.5 + lead).clamp(0.2, 0.8)),
    facing: Point {
      x: (other.center.x - @center.x) / apart,
      y: (other.center.y - @center.y) / apart,
    },
  }
}

fn meet(a: Disk, b: Disk, a_patch: Patch, b_patch: Patch) -> Bool {
  a.boundary(b).shared_length(a_patch.corners, b_patch.corners) > 8.0
}
