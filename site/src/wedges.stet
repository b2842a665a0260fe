// The geometry of a stage plot, which is a half circle with the conductor at the origin. Angles are
// in degrees, from 0 on the conductor's left to 180 on their right.

pub data Point { x: F64, y: F64 }
pub data Wedge { inner: F64, outer: F64, from: F64 = 0.0, to: F64 = 180.0 }

// Where a section's players sit, and how large their dots can be without touching.
pub data Dots { centers: List<Point>, radius: F64 }

// The section's name runs along a wedge's outer edge.
const label_depth = 20.0
const roomy_spacing = 19.0
const radians_per_degree = 3.141592653589793 / 180.0

fn point_at(radius: F64, angle: F64) -> Point {
  radians = angle * radians_per_degree
  Point { x: -radius * radians.cos(), y: -radius * radians.sin() }
}

fn Point.text(self) -> Text { "{@x.to_fixed(1)} {@y.to_fixed(1)}" }

// One of `count` equal slices.
pub fn Wedge.slice(self, position: Int, count: Int) -> Wedge {
  width = (@to - @from) / F64(count)
  Wedge { ..self, from: @from + width * F64(position), to: @from + width * F64(position + 1) }
}

// Its edge, as an SVG path.
pub fn Wedge.outline(self) -> Text {
  (a, b) = (point_at(@outer, @from).text(), point_at(@outer, @to).text())
  (c, d) = (point_at(@inner, @to).text(), point_at(@inner, @from).text())
  "M{a} A{@outer} {@outer} 0 0 1 {b} L{c} A{@inner} {@inner} 0 0 0 {d} Z"
}

pub fn Wedge.angle(self) -> F64 { (@from + @to) / 2.0 }
pub fn Wedge.center(self) -> Point { point_at(@row_radius(0, 1), @angle()) }
pub fn Wedge.label_point(self) -> Point { point_at(@outer - label_depth * 0.65, @angle()) }
pub fn Wedge.label_room(self) -> F64 { min(@width_at(@outer - label_depth), @outer) }

fn Wedge.depth(self) -> F64 { @outer - label_depth - @inner }
fn Wedge.width_at(self, radius: F64) -> F64 { radius * (@to - @from) * radians_per_degree }

fn Wedge.row_radius(self, row: Int, rows: Int) -> F64 {
  @inner + @depth() * (F64(row) + 0.5) / F64(rows)
}

// How far apart the players would be in that many rows. One is added to each, for rounding.
fn Wedge.spacing(self, players: Int, rows: Int) -> F64 {
  across = @width_at(@row_radius(0, 1)) * F64(rows) / F64(players + rows)
  min(roomy_spacing, min(across, @depth() / F64(rows)))
}

pub fn Wedge.dots(self, players: Int) -> Dots {
  var rows = 1
  while @spacing(players, rows + 1) > @spacing(players, rows) { rows += 1 }
  spacing = @spacing(players, rows)

  // Each row gets its share of those who are left, by its length.
  var centers = List<Point>()
  var length_left = @row_radius(0, 1) * F64(rows)
  for row in 0..rows {
    radius = @row_radius(row, rows)
    unseated = players - centers.size
    count = (F64(unseated) * radius / length_left).round().to_int_clamped(0, unseated)
    step = spacing / radius / radians_per_degree
    for seat in 0..count {
      centers.push(point_at(radius, @angle() + step * (F64(seat) - F64(count - 1) / 2.0)))
    }

    length_left -= radius
  }

  Dots { centers, radius: spacing * 0.38 }
}

test "every player gets a dot inside their section's wedge" {
  wedge = Wedge { inner: 64.0, outer: each(120.0, 180.0) }.slice(0, each(2, 5, 12))
  for players in 0..=200 {
    centers = wedge.dots(players).centers
    expect centers.size == players
    for dot in centers {
      expect wedge.inner < (dot.x * dot.x + dot.y * dot.y).sqrt() < wedge.outer
      expect wedge.from < (-dot.y).atan2(-dot.x) / radians_per_degree < wedge.to
    }
  }
}
