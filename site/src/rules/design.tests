import random
import ./charts { any_change, charted, millbrook, round, straight_line, village_at }
import ./layout { longest_rail }
import ./level { Plan }
import ./plans { planned }
import ./point { Point }
import ./vector { Vector }
import ./village { Village, village_radius }

const yard = bare_grass.pieces[0]

fn fault_of(changes: [Amendment]) -> Fault? {
  _ = charted(changes) catch fault { return fault }
  none
}

test "villages keep their distance, and they and the stubs keep clear of lakes and crags" {
  expect fault_of([:remove(millbrook)]) == :no_village
  expect fault_of([:add(village_at(:pippin, 630, 300))]) == :too_close
  expect fault_of([:add(village_at(:pippin, 640, 300))]) is none
  expect fault_of([:add(village_at(:pippin, 210, 300))]) == :too_close
  expect fault_of([:add(village_at(:millbrook, 640, 300))]) == :repeated_village
  expect fault_of([:add(round(:lake, 50, 480, 220))]) == :in_water
  expect fault_of([:add(round(:lake, 50, 480, 200))]) is none
  expect fault_of([:add(round(:crag, 30, 130, 300))]) == :on_crag
  expect fault_of([:add(round(:crag, 30, 150, 300))]) == :on_crag
  expect fault_of([:add(round(:crag, 30, 160, 300))]) is none
}

test "one island has to hold the whole of a green or a stub, and is no help against a crag" {
  (island, lake) = (round(:island, 60, 480, 300), round(:lake, 50, 480, 220))
  expect fault_of([:add(island), :add(lake)]) is none
  expect fault_of([:add(island), :add(lake), :remove(island)]) == :in_water
  expect fault_of([:add(island), :add(round(:crag, 50, 480, 220))]) == :on_crag
  halves: List<Amendment> = [:add(round(:island, 60, 460, 300)), :add(round(:island, 60, 500, 300))]
  expect fault_of(halves + [:add(lake)]) == :in_water
  sea = round(:lake, 200, 60, 300)
  expect fault_of([:add(round(:island, 50, 60, 300)), :add(sea)]) == :in_water
  expect fault_of([:add(round(:island, 60, 60, 300)), :add(sea)]) is none
}

test "greens and stubs stay on the map, but a lake may run off it" {
  for (x, y, is_on) in [(480, 50, true), (480, 40, false), (910, 550, true), (920, 550, false)] {
    expect fault_of([:replace(millbrook, Piece { ..millbrook, x, y })])
      == (if is_on { none } else { :off_map })
  }

  expect fault_of([:replace(yard, Piece { ..yard, kind: :yard(:west) })]) is none
  expect fault_of([:replace(yard, Piece { kind: :yard(:west), x: 50, y: 300 })]) == :off_map
  expect fault_of([:add(round(:lake, 100, 0, 0))]) is none
  expect fault_of([:add(round(:lake, 100, -10, 0))]) == :off_map
}

test "sizes, counts, the allowance and the title each stop at their limits" {
  for (radius, fault) in [
    (20, some(Fault.radius)),
    (30, none),
    (35, :off_grid),
    (300, none),
    (310, :radius),
  ] {
    expect fault_of([:add(round(:island, radius, 0, 0))]) == fault
  }

  rounds = List.filled_by(21, i => Amendment.add(round(Terrain.all[i % 3], 30, i * 40, 0)))
  expect fault_of(rounds[..20]) is none and fault_of(rounds) == :too_many_rounds
  six = List.filled_by(5, i => Amendment.add(village_at(Village.all[i + 1], 100 + i * 160, 100)))
  expect fault_of(six + [:add(village_at(:pippin, 480, 500))]) == :too_many_villages
  expect fault_of([:remove(yard)]) == :termini
  for (forks, bridges, is_allowed) in [(0, 0, true), (5, 7, true), (6, 7, false), (5, 8, false)] {
    expect (fault_of([:allow(Allowance { forks, bridges })]) is none) == is_allowed
  }

  expect charted([:retitle(" {"é".repeat(30)} ")]).title == "é".repeat(30)
  expect fault_of([:retitle(each(Text(""), Text(" \u{a0}"), "a".repeat(31)))]) == :title
}

test "no piece, however far off or large, panics the check" (piece: Piece) {
  _ = bare_grass.with_change(:add(piece)).fault()
}

// The bridges that the straight line takes, or none if it can't be laid.
fn bridges_under_line(changes: [Amendment]) -> Int? {
  level = level_of(charted(changes))
  layout = level.build(planned(level_of(bare_grass), [straight_line]))
  if level.meters_drawn(layout) == 720 { layout.bridges.size } else { none }
}

test "lakes that overlap take one bridge, until they're too wide, and an island splits it" {
  two: Amendment = :allow(Allowance { forks: 2, bridges: 2 })
  first: Amendment = :add(round(:lake, 50, 280, 300))
  wide: List<Amendment> = [two, first, :add(round(:lake, 50, 370, 300))]
  expect bridges_under_line([first, :add(round(:lake, 50, 320, 300))]) == 1
  expect bridges_under_line(wide) is none
  expect bridges_under_line(wide + [:add(round(:island, 30, 320, 300))]) == 2
}

test "a lake that's crossed between two joints takes a bridge, and a shore that's not by water doesn't" {
  expect bridges_under_line([:add(round(:lake, 30, 310, 270))]) == 1
  expect bridges_under_line([:add(round(:island, 60, 300, 300))]) == 0
  expect bridges_under_line([:add(round(:island, 60, 300, 300)), :add(round(:lake, 40, 300, 300))])
    == 0
}

fn rim(center: Point, radius: Int) -> List<Vector> {
  List.filled_by(72, i => Vector.at(center) + Vector.facing(F64(i * 5)) * (F64(radius) - 0.1))
}

test "however a draft is edited, its greens and stubs are on open ground, and no rail reaches two villages" {
  var dice = random.new(each(0..10)), chart = bare_grass
  for _ in 0..300 {
    chart = amended(chart, any_change(edit dice, chart)) catch _ { continue }
    level = level_of(chart)
    stubs = level.build(Plan {}).lines
    expect stubs.map(stub => Vector.at(stub[5]))
      == chart.pieces[..2].map(it => Vector(F64(it.tip().0), F64(it.tip().1)))
    places = stubs.flatten().map(joint => Vector.at(joint))
      + level.stops.flat_map(it => rim(it.at, village_radius))
      + [level.yard, level.shed].flat_map(it => rim(it.at, 28))
    land = level.land()
    for at in places {
      expect -0.01 < at.x < 960.01 and -0.01 < at.y < 600.01
      expect not land.is_wet(at.point()) and level.crags.all(crag => not crag.covers(at.point()))
    }

    for one in level.stops {
      expect level.stops.count(it => it.at.is_within(village_radius * 2 + longest_rail, one.at))
        == 1
    }
  }

  expect chart.pieces.size > 12
}
