import random
import ./atlas { levels }
import ./point { spot }
import ./vector { positions }

// Rails of up to 100 m, scattered over the map.
fn scattered_rails(count: Int) -> List<(Point, Point)> {
  var dice = random.new(1)
  List.filled_by(count, _ => {
    from = Vector(dice.float() * 960.0, dice.float() * 600.0)
    (from.point(), (from + Vector.facing(dice.float() * 360.0) * (dice.float() * 100.0)).point())
  })
}

fn walk(from: Point, to: Point) -> List<Vector> {
  List.filled_by(201, i => Vector.at(from).toward(Vector.at(to), F64(i) / 200.0))
}

test "a rail is blocked just when a walk along it meets an obstacle" {
  land = levels[each(0..levels.size)].land()
  for (from, to) in scattered_rails(1000) {
    meets = walk(from, to).any(at => {
      land.obstacles.any(it => at.distance(Vector.at(it.center)) <= F64(it.radius))
    })

    expect land.blocks(from, to) == meets
  }
}

test "a rail passes over a shore just when a walk along it gets wet, or dries off" {
  land = levels[each(0..levels.size)].land()
  for (from, to) in scattered_rails(200) {
    changes = walk(from, to).any(at => {
      land.shores.any(shore => encloses(shore, at) != encloses(shore, Vector.at(from)))
    })

    expect land.has_shore_between(from, to) == changes
  }
}

test "each side of an outline is a shore, even the one that closes it" {
  pond = Land { shores: [positions("100,100 200,100 200,200 100,200")] }
  outside = each(spot(150, 50), spot(250, 150), spot(150, 250), spot(50, 150))
  expect pond.has_shore_between(outside, spot(150, 150))
  expect pond.is_wet(spot(150, 150)) and not pond.is_wet(outside)
  expect not pond.has_shore_between(spot(120, 150), spot(180, 150))
  expect not pond.has_shore_between(spot(50, 150), spot(99, 150))
}
