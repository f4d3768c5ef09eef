// Writes positions the way that SVG's attributes want them.
import ../rules/point { Point }
import ../rules/vector { Vector }

pub fn outline(path: [Vector]) -> Text { path.map(pair).join(" ") }

pub fn points(line: [Point]) -> Text { outline(line.map(point => Vector.at(point))) }

pub fn moved(to: Vector) -> Text { "translate({pair(to)})" }

pub fn placed(at: Vector, heading: F64) -> Text { "{moved(at)} rotate({heading.to_fixed(1)})" }

fn pair(at: Vector) -> Text { "{at.x.to_fixed(1)},{at.y.to_fixed(1)}" }
