// The maps, from the easiest to the hardest.
import ./curve
import ./land { Circle }
import ./layout { Allowance }
import ./level { Level, Terminus }
import ./point { spot }
import ./vector { Vector, positions }
import ./village { Stop, Village }

pub const levels: List<Level> = [once_around]

const once_around = Level {
  title: "Once Around",
  brief: "This ring goes nowhere. Draw a branch that slants off it, through the far villages and into the shed.",
  yard: Terminus { at: spot(60, 500), heading: 0.0 },
  shed: Terminus { at: spot(860, 520), heading: -90.0 },
  stops: [
    stop(:millbrook, 478, 270), stop(:st_agnes, 215, 215), stop(:pippin, 670, 170),
    stop(:merry_end, 850, 290),
  ],
  shores: [
    shore("250,270 330,225 420,260 410,350 370,440 270,430 270,350"),
    oval(670, 500, 95, 58),
  ],
  crags: [crag(90, 90, 46), crag(725, 335, 40)],
  given: ["120,500 300,500 430,440 478,290 390,165 250,185 175,320 205,440 275,490 330,496"],
  allowance: Allowance { forks: 2, bridges: 1 },
  hint: ["390,468 500,425 590,290 670,175 780,175 850,290 860,460"],
}

fn stop(village: Village, x: Int, y: Int) -> Stop { Stop { village, at: spot(x, y) } }

fn crag(x: Int, y: Int, radius: Int) -> Circle { Circle { center: spot(x, y), radius } }

fn shore(corners: Str) -> List<Vector> { curve.rounded(positions(corners)) }

// A pond or an island, with a few bays that depend on where it is.
fn oval(x: Int, y: Int, across: Int, down: Int) -> List<Vector> {
  curve.rounded(List.filled_by(10, corner => {
    out = Vector.facing(F64(corner * 36)) * (1.05 + 0.09 * F64(x + y + corner * corner * 5).sin())
    Vector(F64(x) + out.x * F64(across), F64(y) + out.y * F64(down))
  }))
}
