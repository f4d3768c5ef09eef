import random
import ./charts {
  any_change, charted, millbrook, recipe_with, round, straight_line, straight_puzzle, village_at,
}
import ./curve
import ./design { Amendment, amended, bare_grass, level_of }
import ./plans { planned }
import ./point { spot }
import ./puzzle { Flaw, recipe_for }

test "any ground and any lines read back as they were written" (
  tour: Plan,
  wish: List<Village>,
  seed: u8,
) {
  var dice = random.new(Int(seed)), chart = bare_grass
  for _ in 0..40 {
    chart = amended(chart, any_change(edit dice, chart)) catch _ { continue }
  }

  recipe = Recipe { design: chart, tour, par_meters: Int(seed), wish }
  expect read(write(recipe)) == recipe
}

test "a link that's cut short anywhere, added to, or has any one character changed is refused" {
  code = share(straight_puzzle("Plain"))
  expect open(code) == straight_puzzle("Plain")
  expect open(code + each("A", "AAAA", ".")) fails Damaged {}
  for i in 0..code.size {
    expect open(code[..i]) fails Damaged {}
    other = if code[i] == 'A' { "B" } else { "A" }
    expect open("{code[..i]}{other}{code[i + 1..]}") fails Damaged {}
  }
}

test "a handmade link is refused if it breaks a limit, or its tour falls short" {
  good = straight_puzzle("Plain").recipe
  expect open(write(recipe_with([], ["120,300 600,300"]))) fails Flaw.unsolved
  changes: List<Amendment> = [
    :add(round(:lake, 310, 0, 0)),
    :add(round(:crag, 30, 990, 0)),
    :add(village_at(:pippin, 630, 300)),
    :remove(bare_grass.pieces[0]),
    :retitle(""),
    :allow(Allowance { forks: 6, bridges: 0 }),
  ]
  for change in changes {
    expect open(write(Recipe {
      ..good,
      design: good.design.with_change(change),
    })) fails Flaw.breaks_limit
  }
}

test "no parcel panics the reader, on sound ground or not" (parcel: Parcel, has_ground: Bool) {
  recipe = recipe_in(parcel) else return
  _ = Puzzle(if has_ground { Recipe { ..recipe, design: bare_grass } } else { recipe }) catch _ {
    return
  }
}

// The most that there can be of everything. The title's characters take four bytes each.
fn fullest_changes() -> List<Amendment> {
  villages =
    List.filled_by(5, i => Amendment.add(village_at(Village.all[i + 1], 100 + i * 160, 550)))
  rounds = List.filled_by(20, i => Amendment.add(round(:island, 300, 960 - i * 10, 600)))
  villages + rounds + [:retitle("🚂".repeat(30))]
}

test "with 2,000 m of tour a code leaves 100 characters for the site, however short the strokes" {
  (across, down) = each((19, 0), (13, 13), (26, 0), (19, 19), (30, 0), (42, 0))
  level = level_of(bare_grass)
  var plan = planned(level, ["120,300 180,300"])
  while plan.lines.sum(line => curve.meters(line)) < 2000.0 {
    (x, y) = (20 + plan.lines.size % 13 * 70, 10 + plan.lines.size / 13 * 26)
    plan.lines += planned(level, ["{x},{y} {x + across},{y + down}"]).lines
  }

  expect plan.lines.all(line => line.size >= 3)
  design = charted(fullest_changes())
  expect write(Recipe { design, tour: plan, par_meters: 2020, wish: Village.all }).size < 1900
}

// Links that have been sent can't be called back, so this one has to go on reading as it does.
test "a link from the first version still reads as the same map" {
  villages = [Village.millbrook, :gull_point, :st_agnes, :high_keep, :pippin, :merry_end]
  recipe = Recipe {
    design: Design {
      title: "Füße",
      pieces: [
        Piece { kind: :yard(:east), x: 60, y: 300 },
        Piece { kind: :yard(:south), x: 960, y: 0 },
        Piece { kind: :shed(:west), x: 0, y: 600 },
        Piece { kind: :shed(:north), x: 10, y: 20 },
        round(:lake, 30, 10, 20),
        round(:island, 300, 30, 40),
        round(:crag, 50, 50, 60),
      ] + villages.map(name => village_at(name, 480, 300)),
      allowance: Allowance { forks: 5, bridges: 7 },
    },
    tour: Plan {
      lines: [[spot(120, 300), spot(132, 299), spot(190, 310)]],
      thrown: [spot(132, 299)],
    },
    par_meters: 740,
    wish: [:pippin, :millbrook],
  }

  code = "h_EkbC3fMOFULXrYx2HNoQKLrfiyGSgFGa4LRkbDvMOfZeoNdgIAAJBMAACc6gAA1hEBANaCAwDABhAA6rwEAF5LAQBucgEAfpkBAI7AAQCe5wEArg4CABnkAoKremvvBQehAvRhAZ0auCa37QR4APb_RAJuAGLAJJPAAL0fypGh"
  expect read(code) == recipe
}
