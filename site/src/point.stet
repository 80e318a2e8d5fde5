// As in SVG, y grows downward.
pub data Point { x: F64, y: F64 }

pub fn point(x: F64, y: F64) -> Point { Point { x, y } }

pub fn mix(from: F64, to: F64, share: F64) -> F64 { from + (to - from) * share }

pub fn Point.plus(self, other: Point) -> Point { point(@x + other.x, @y + other.y) }

pub fn Point.toward(self, other: Point, share: F64) -> Point {
  point(mix(@x, other.x, share), mix(@y, other.y, share))
}

pub fn Point.distance(self, other: Point) -> F64 { (other.x - @x).hypot(other.y - @y) }

pub fn Point.svg(self) -> Text { "{@x.to_fixed(1)} {@y.to_fixed(1)}" }

// Finds the knee or the elbow of a limb that has two bones of this length. If the limb hangs
// straight down, a `bend` of 1 puts the joint to the right, and -1 to the left.
pub fn joint(root: Point, tip: Point, bone: F64, bend: F64) -> Point {
  reach = max(root.distance(tip), 0.01)
  offset = max(bone * bone - reach * reach / 4.0, 0.0).sqrt() * bend / reach
  root.toward(tip, 0.5).plus(point((tip.y - root.y) * offset, (root.x - tip.x) * offset))
}

expect joint(point(0.0, 0.0), point(0.0, 8.0), 5.0, 1.0) == point(3.0, 4.0)
expect joint(point(0.0, 0.0), point(0.0, 12.0), 5.0, 1.0) == point(0.0, 6.0)
