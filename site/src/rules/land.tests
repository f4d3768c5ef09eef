import random
import ./atlas { levels }
import ./point { spot }
import ./vector { positions }

// Rails of up to 100 m, scattered over the map.
fn scattered_rails(count: Int) -> List<(Point, Point)> {
  var dice = random.new(1)
  List.filled_by(count, _ => {
    from = Vector(dice.float() * 960.0, dice.float() * 600.0)
    (from.point(), (from + Vector.facing(dice.float() * 360.0) * (dice.float() * 100.0)).point())
  })
}

fn walk(from: Point, to: Point) -> List<Vector> {
  List.filled_by(201, i => Vector.at(from).toward(Vector.at(to), F64(i) / 200.0))
}

test "a rail is blocked just when a walk along it meets an obstacle" {
  land = levels[each(0..levels.size)].land()
  for (from, to) in scattered_rails(1000) {
    meets = walk(from, to).any(at => {
      land.obstacles.any(it => at.distance(Vector.at(it.center)) <= F64(it.radius))
    })

    expect land.blocks(from, to) == meets
  }
}

test "a rail passes over a shore just when a walk along it gets wet, or dries off" {
  land = levels[each(0..levels.size)].land()
  for (from, to) in scattered_rails(200) {
    changes = walk(from, to).any(at => {
      land.shores.any(shore => encloses(shore, at) != encloses(shore, Vector.at(from)))
    })

    expect land.has_shore_between(from, to) == changes
  }
}

test "each side of an outline is a shore, even the one that closes it" {
  pond = Land { shores: [positions("100,100 200,100 200,200 100,200")] }
  outside = each(spot(150, 50), spot(250, 150), spot(150, 250), spot(50, 150))
  expect pond.has_shore_between(outside, spot(150, 150))
  expect pond.is_wet(spot(150, 150)) and not pond.is_wet(outside)
  expect not pond.has_shore_between(spot(120, 150), spot(180, 150))
  expect not pond.has_shore_between(spot(50, 150), spot(99, 150))
}

fn circle(x: Int, y: Int, radius: Int) -> Circle { Circle { center: spot(x, y), radius } }

test "a place is water if it's in any lake and no island" {
  land = Land {
    lakes: [circle(280, 300, 50), circle(320, 300, 50)],
    islands: [circle(300, 340, 30), circle(310, 340, 30), circle(600, 300, 30)],
  }

  expect [spot(230, 300), spot(300, 300), spot(370, 300)].all(point => land.is_wet(point))
  expect [spot(229, 300), spot(300, 310), spot(305, 330), spot(600, 300)].all(point => {
    not land.is_wet(point)
  })
}

test "a rail is over a round lake just when a walk along it gets wet" {
  var dice = random.new(each(0..4))
  circles = List.filled_by(20, _ => circle(dice.below(960), dice.below(600), 30 + dice.below(120)))
  land = Land { lakes: circles[..10], islands: circles[10..] }
  for (from, to) in scattered_rails(500) {
    gets_wet = List.filled_by(2001, i => F64(i) / 2000.0).any(share => {
      at = Vector.at(from).toward(Vector.at(to), share)
      land.lakes.any(it => at.distance(Vector.at(it.center)) <= F64(it.radius))
        and land.islands.all(it => at.distance(Vector.at(it.center)) > F64(it.radius))
    })

    expect land.has_lake_under(from, to) == gets_wet
  }
}

test "rims that meet on a rail leave no water between them, and a meter's gap does" {
  (from, to) = each((spot(290, 300), spot(357, 300)), (spot(357, 300), spot(290, 300)))
  lakes: List<Circle> = [circle(300, 300, 50)]
  cases: List<(List<Circle>, Bool)> = [
    (lakes, false),
    ([circle(320, 300, 30)], false),
    ([circle(290, 300, 30), circle(350, 300, 30)], false),
    ([circle(290, 300, 30), circle(351, 300, 30)], true),
  ]
  for (islands, is_over_water) in cases {
    expect Land { lakes, islands }.has_lake_under(from, to) == is_over_water
  }
}
