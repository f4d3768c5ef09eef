import random
import ./layout { Allowance, Refusal }
import ./plans { typed }
import ./point { spot }
import ./vector { positions }

const main_line = "100,300 700,300"

fn draw(edit layout: Layout, stroke: [Vector]) {
  layout.lay(fit(stroke, layout, Land {}, 20.0), Land {})
}

fn drawn(strokes: [Str]) -> Layout {
  var layout = Layout(Allowance { forks: 9, bridges: 9 })
  for pegs in strokes { draw(edit layout, curve.from_pegs(pegs)) }
  layout
}

// The forks, the buffers and the bridges.
fn parts(layout: Layout) -> (Int, Int, Int) {
  buffers = layout.track.joints.count((at, _) => layout.track.is_buffer(at))
  (layout.track.forks.size, buffers, layout.bridges.size)
}

fn ray(from: Vector, heading: Int) -> List<Vector> {
  [from, from + Vector.facing(F64(heading)) * 200.0]
}

test "a click is no line" {
  expect fit(positions("50,50 55,52"), drawn([]), Land {}, 20.0).is_empty()
}

test "a stroke that starts or ends near a buffer extends the line" {
  pegs = each("708,310 850,350", "850,250 690,295", "600,302 700,301 850,350")
  expect parts(drawn([main_line, pegs])) == (0, 2, 0)
}

test "a U-turn is laid where it's drawn, even with square corners" {
  far_side = 300 + each(70, 90, 120)
  var layout = drawn([])
  draw(edit layout, positions("100,300 400,300 400,{far_side} 100,{far_side}"))
  expect (layout.lines[0].map(joint => Vector.at(joint).x).max() else 0.0).is_near(400.0, 15.0)
}

test "a short stroke closes a gap" {
  expect parts(drawn([main_line, "740,305 900,305", "700,300 740,305"])) == (0, 2, 0)
}

test "a stroke that slants off the line makes a fork, whichever way it's drawn" {
  var layout = drawn([main_line])
  stroke = ray(Vector(400, 303), each(15, 30, 50, 130, 165) * each(1, -1))
  draw(edit layout, if each(true, false) { stroke } else { stroke.reversed() })
  expect parts(layout) == (1, 3, 0)
}

test "a stroke that meets the line steeply is refused, whichever way it's drawn" {
  var layout = drawn([main_line])
  stroke = ray(Vector(each(400.0, 700.0), 300), each(65, 90, 115) * each(1, -1))
  expect draw(
    edit layout,
    if each(true, false) { stroke } else { stroke.reversed() },
  ) fails Refusal { reason: :too_sharp, .. }
}

test "a stroke that traces the line forks where it turns off" {
  layout = drawn([main_line, "200,302 300,298 400,302 480,340 540,420"])
  expect parts(layout) == (1, 3, 0) and layout.track.forks[0].is_within(30, spot(410, 300))
}

test "a fork avoids the seam between two lines" {
  layout = drawn(["100,300 400,300", "400,300 700,300", "400,300 500,400"])
  expect parts(layout) == (1, 3, 0) and layout.track.forks != [spot(400, 300)]
}

test "one stroke can loop back into itself, or close a ring" {
  expect parts(drawn(["100,300 300,300 420,250 500,300 440,380 330,340 260,302"])) == (1, 1, 0)
  expect parts(drawn(["300,200 340,200 420,300 300,400 180,300 260,200 302,202"])) == (0, 0, 0)
}

test "a stroke that passes through a joint crosses by a bridge" {
  expect parts(drawn([main_line, "400,180 400,420"])) == (0, 4, 1)
}

test "a shaky hand can fork off either side of a curve" {
  var layout = drawn(["100,400 250,250 400,200 550,250 700,400"]), rng = random.new(each(0..40))
  pegs = each("400,200 480,170 600,100", "400,200 470,260 500,400", "200,120 320,170 400,200")
  steady = curve.evenly_spaced(curve.from_pegs(pegs), 9.0)
  draw(edit layout, steady.map(at => at + Vector(rng.float() - 0.5, rng.float() - 0.5) * 6.0))
  expect parts(layout) == (1, 3, 0)
}

// Bridges and crowding are limited in rails, so a rail has to mean the same to every player.
test "rails are about 12 m long on any heading, whether it's drawn steadily, shakily or by keys" {
  heading = each(0..72) * 5
  var rng = random.new(heading)
  steady = curve.evenly_spaced(ray(Vector(480, 300), heading), 4.0)
  shaky = steady.map(at => at + Vector(rng.float() - 0.5, rng.float() - 0.5) * 6.0)
  for stroke in [steady, shaky, typed(steady)] {
    line = fit(stroke, drawn([]), Land {}, 20.0)
    expect line.size > 15
    for i in 1..line.size { expect curve.meters(line[i - 1..=i]).is_near(12.0, 0.6) }
  }
}

test "any scribble is fitted with rails that are short enough to follow" (scribble: List<Point>) {
  line =
    fit(scribble.first_items(8).map(point => Vector.at(point)), drawn([main_line]), Land {}, 20.0)
  for i in 1..line.size { expect line[i].is_within(70, line[i - 1]) }
}

test "a small scribble makes either no line, or one that's longer than a rail" {
  var rng = random.new(each(0..20))
  for _ in 0..200 {
    size = rng.float() * 100.0
    scribble = List.filled_by(2 + rng.below(5), _ => {
      Vector(400.0 + rng.float() * size, 100.0 + rng.float() * size)
    })

    line = fit(scribble, drawn([]), Land {}, 20.0)
    expect line.is_empty() or curve.meters(line) > 12.0
  }
}
