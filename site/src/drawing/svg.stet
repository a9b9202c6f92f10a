// Numbers, as SVG's attributes want them.
import ../physics/vector { Vector }

pub fn number(value: F64) -> F64 { (value * 100.0).round() / 100.0 }
pub fn point(at: Vector) -> Text { "{number(at.x)} {number(at.y)}" }

pub fn placed(at: Vector, angle: F64 = 0.0) -> Text {
  "translate({point(at)}) rotate({number(angle.to_degrees())})"
}

pub fn line_through(points: [Vector]) -> Text { "M " + points.map(point).join(" L ") }

pub fn rounded_box(x: F64, y: F64, width: F64, height: F64, radius: F64) -> Text {
  (across, down, r) = (width - 2.0 * radius, height - 2.0 * radius, radius)
  "M {x + r} {y} h {across} q {r} 0 {r} {r} v {down} q 0 {r} {-r} {r} "
    + "h {-across} q {-r} 0 {-r} {-r} v {-down} q 0 {-r} {r} {-r} Z "
}
