import ./curve
import ./land { Circle }
import ./point { spot }
import ./vector { positions }

// A square lake with a square island in it, and a rock.
const country = Land {
  shores: [
    positions("400,100 700,100 700,400 400,400"),
    positions("500,200 600,200 600,300 500,300"),
  ],
  obstacles: [Circle { center: spot(200, 500), radius: 30 }],
}

fn line(pegs: Str) -> List<Point> {
  curve.evenly_spaced(curve.from_pegs(pegs), 10.0).map(position => position.point())
}

fn laid(lines: [Str], forks: Size = 9, bridges: Size = 9) -> Layout {
  var layout = Layout(Allowance { forks, bridges })
  for pegs in lines { layout.lay(line(pegs), country) }
  layout
}

test "each stretch of water takes one bridge" {
  expect laid(["305,50 795,50"]).bridges_left() == 9
  expect laid(["305,250 555,250"]).bridges == [Bridge { deck: line("395,250 505,250") }]
  expect laid(["305,250 555,250"]).bridges_left() == 8
  expect laid(["305,250 795,250"]).bridges_left() == 7
}

test "crossing track takes a bridge, even at a joint or over the line itself" {
  crossed = laid(["100,100 300,100", "200,55 200,155"])
  expect crossed.bridges == [Bridge { deck: [spot(200, 95), spot(200, 105)] }]
  expect laid(["50,300 200,250 250,150 200,100 150,150 200,250 350,300"]).bridges.size == 1
}

test "a fork takes one from the allowance, and needs no bridge" {
  forked = laid(["100,100 300,100", "200,100 300,150"], forks: 1, bridges: 0)
  expect forked.forks_left() == 0 and forked.track.forks == [spot(200, 100)]
}

test "one fork or bridge too many is refused" {
  expect laid(["100,100 300,100", "200,100 300,150"], forks: 0) fails Refusal {
    reason: :no_fork,
    at: spot(200, 100),
  }

  expect laid(["305,250 795,250"], bridges: 1) fails Refusal {
    reason: :no_bridge,
    at: spot(655, 250),
  }
}

test "a line is refused for what's wrong with it" {
  expect laid(["100,100 300,100", "200,100 250,200"]) fails Refusal { reason: :too_sharp, .. }
  expect laid(["100,100 300,100", "100,105 300,105"]) fails Refusal { reason: :crowded, .. }
  expect laid(["100,500 300,500"]) fails Refusal { reason: :blocked, .. }
  expect laid(["300,150 450,150"]) fails Refusal { reason: :ends_in_water, .. }
  expect laid(["450,150 300,150"]) fails Refusal { reason: :ends_in_water, .. }
  expect laid(["305,150 795,150"]) fails Refusal { reason: :too_wide, .. }
  expect laid(["305,250 555,250", "455,250 555,220"]) fails Refusal { reason: :on_bridge, .. }
}

test "a rail can't cut across a crag or a lake between two of its joints" {
  var layout = laid([])
  expect layout.lay([spot(175, 471), spot(225, 471)], country) fails Refusal {
    reason: :blocked,
    ..,
  }

  layout.lay([spot(175, 469), spot(225, 469)], country)
  expect layout.bridges.is_empty()
  corner: List<Point> = [spot(395, 115), spot(415, 95)]
  layout.lay(corner, country)
  expect layout.bridges == [Bridge { deck: corner }]
}

// A line with a joint at each of these places and nowhere else, as a saved plan can have.
fn jointed(places: Str) -> List<Point> { positions(places).map(position => position.point()) }

test "a rail may be 70 m long, and no longer" {
  var layout = laid([])
  layout.lay(jointed("100,50 170,50"), country)
  expect layout.lay(jointed("100,90 110,90 180.1,90"), country) fails Refusal {
    reason: :too_long,
    at: Point { x: 1801, y: 900 },
  }
}

test "long rails don't make a long bridge" {
  var layout = laid([])
  layout.lay(jointed("340,250 395,250 450,250 505,250"), country)
  layout.lay(jointed("350,220 420,220 490,220 520,220"), country)
  expect layout.bridges.size == 2
  expect layout.lay(jointed("350,280 420,280 490,280 521,280"), country) fails Refusal {
    reason: :too_wide,
    ..,
  }
}

test "a bridge may have 13 rails, and no more" {
  across = List.filled_by(14, i => Point { x: 3990 + 78 * i, y: 2500 })
  var layout = laid([])
  expect layout.lay(across, country) succeeds
  finer = List.filled_by(15, i => Point { x: 3990 + 73 * i, y: 2200 })
  expect layout.lay(finer, country) fails Refusal { reason: :too_wide, .. }
}

test "a line can't loop back and join its own bridge" {
  var layout = laid(["220,295 220,345"])
  out = List.filled_by(21, i => spot(100 + 10 * i, 300))
  back = line("300,300 340,280 340,220 280,190 180,200 150,250 180,285 220,300")
  expect layout.lay(out + back[1..], country) fails Refusal {
    reason: :on_bridge,
    at: spot(220, 300),
  }
}

test "a fork's branches may cross within four rails of it, but farther on they need a bridge" {
  rails = each(4, 5)
  var layout = laid(["100,100 300,100"])
  beside = List.filled_by(rails, i => spot(210 + 10 * i, 101))
  layout.lay([spot(200, 100)] + beside + [spot(210 + 10 * rails, 99)], country)
  expect layout.bridges.size == if rails == 4 { 0 } else { 1 }
}

test "a branch that crosses for free when it's drawn out of its fork is free when it's drawn in" {
  var layout = laid(["100,100 300,100"], bridges: 0)
  expect layout.lay(jointed("250,99 240,101 230,101 220,101 210,101 200,100"), country) succeeds
}

test "track may be joined at either foot of a bridge" {
  var layout = laid(["395,250 505,250"])
  layout.lay(jointed(each("395,250 385,250", "505,250 515,250")), country)
  expect layout.lines.size == 2 and layout.bridges.size == 1
}

test "a line that's laid twice is on top of other track" {
  expect laid(["100,100 150,100", "100,100 150,100"]) fails Refusal { reason: :crowded, .. }
}
