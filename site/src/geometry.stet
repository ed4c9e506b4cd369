// The plane geometry that the sketch map needs. Lengths are in meters, and y runs south.

pub data Point { x: F64, y: F64 }

pub fn Point.distance(self, other: Point) -> F64 {
  (dx, dy) = (other.x - @x, other.y - @y)
  (dx * dx + dy * dy).sqrt()
}

pub fn Point.toward(self, other: Point, share: F64) -> Point {
  Point { x: @x + (other.x - @x) * share, y: @y + (other.y - @y) * share }
}

pub fn Point.scaled(self, by: F64) -> Point { Point { x: @x * by, y: @y * by } }

// A straight line through `at`. `facing` is one meter long, and points to the line's far side.
pub data Line { at: Point, facing: Point }

fn Line.distance_past(self, point: Point) -> F64 {
  (point.x - @at.x) * @facing.x + (point.y - @at.y) * @facing.y
}

// The part of a shape that's at least `gap` short of the line.
pub fn Line.cut(self, corners: [Point], gap: F64) -> List<Point> {
  var kept = List<Point>()
  for i, from in corners {
    to = corners[(i + 1) % corners.size]
    (a, b) = (@distance_past(from) + gap, @distance_past(to) + gap)
    if a <= 0.0 { kept.push(from) }
    if (a <= 0.0) != (b <= 0.0) { kept.push(from.toward(to, a / (a - b))) }
  }

  kept
}

// How much of the line both shapes have an edge on.
pub fn Line.shared_length(self, first: [Point], second: [Point]) -> F64 {
  (some(a), some(b)) = (@stretch(first), @stretch(second)) else return 0.0
  max(0.0, min(a.1, b.1) - max(a.0, b.0))
}

// Where along the line a shape's edge starts and ends.
fn Line.stretch(self, corners: [Point]) -> (F64, F64)? {
  along = corners
    .filter(corner => @distance_past(corner).abs() < 0.01)
    .map(corner => corner.x * @facing.y - corner.y * @facing.x)
  (try along.min(), try along.max())
}

// The center of a shape's area.
pub fn middle(corners: [Point]) -> Point {
  var area = 0.0, x = 0.0, y = 0.0
  for i, from in corners {
    to = corners[(i + 1) % corners.size]
    weight = from.x * to.y - to.x * from.y
    area += weight
    x += (from.x + to.x) * weight
    y += (from.y + to.y) * weight
  }

  if area.abs() < 0.01 { return corners.first() else Point { x: 0.0, y: 0.0 } }
  Point { x: x / (3.0 * area), y: y / (3.0 * area) }
}

// The part of the plane that a map shows.
pub data Frame { left: F64, top: F64, width: F64, height: F64 }

// A frame of three by two that has all the points, with `margin` to spare.
pub fn Frame.around(points: [Point], margin: F64) -> Frame {
  (xs, ys) = (points.map(point => point.x), points.map(point => point.y))
  (left, right) = (xs.min() else 0.0, xs.max() else 0.0)
  (top, bottom) = (ys.min() else 0.0, ys.max() else 0.0)
  width = max(750.0, max(right - left + 2.0 * margin, (bottom - top + 2.0 * margin) * 1.5))
  height = width / 1.5
  Frame { left: (left + right - width) / 2.0, top: (top + bottom - height) / 2.0, width, height }
}

pub fn Frame.scaled(self, by: F64) -> Frame {
  Frame { left: @left * by, top: @top * by, width: @width * by, height: @height * by }
}

pub fn Frame.has(self, point: Point) -> Bool {
  0.0 <= point.x - @left <= @width and 0.0 <= point.y - @top <= @height
}
