import ./charts {
  charted, chopped_line, chopped_recipe, hill_branch, millbrook, recipe_with, round, straight_line,
  straight_puzzle, up_the_hill, village_at,
}
import ./design { Amendment, bare_grass }
import ./layout { Allowance }
import ./outing { Outing }
import ./plans { every_setting, planned }
import ./point { Point, spot }

test "the tour sets the goals, and earns all three stamps" {
  puzzle = straight_puzzle("Plain")
  expect puzzle.level().par_meters == 740 and puzzle.level().wish == [:millbrook]
  expect Outing(puzzle.level(), puzzle.recipe.tour).stamps_after(9999) == Stamp.all
}

test "a trip that misses a village, or never reaches the shed, finishes nothing" {
  pippin: Amendment = :add(village_at(:pippin, 480, 100))
  expect Puzzle(recipe_with([pippin], [straight_line])) fails Flaw.unsolved
  expect Puzzle(recipe_with([], ["120,300 600,300"])) fails Flaw.unsolved
  expect Puzzle(recipe_with([], [])) fails Flaw.unsolved
}

test "the tour keeps how its forks start, but no dashed line or forgotten fork" {
  chart = charted([up_the_hill])
  plan = planned(level_of(chart), [straight_line, hill_branch])
  forks = level_of(chart).build(plan).track.forks
  expect Puzzle(recipe_for(chart, plan)) fails Flaw.unsolved
  corner: List<Point> = [spot(500, 500), spot(512, 500), spot(512, 512)]
  untidy = Plan { lines: [corner] + plan.lines + plan.lines, thrown: [spot(9, 9)] + forks }
  expect Puzzle(recipe_for(chart, untidy)).recipe.tour == Plan { ..plan, thrown: forks }
}

test "a recipe is refused unless it's just what its tour would make" {
  good = straight_puzzle("Plain").recipe
  dashed: List<Point> = [spot(40, 300), spot(40, 320)]
  for bad in [
    Recipe { ..good, par_meters: 741 },
    Recipe { ..good, par_meters: 739 },
    Recipe { ..good, tour: Plan { lines: good.tour.lines + [dashed] } },
    Recipe { ..good, tour: Plan { ..good.tour, thrown: [spot(480, 300)] } },
    Recipe { ..good, design: good.design.with_change(:add(round(:lake, 310, 0, 0))) },
    Recipe { ..good, design: good.design.with_change(:remove(millbrook)), wish: [] },
  ] {
    expect Puzzle(bad) fails Flaw.breaks_limit
  }

  expect Puzzle(Recipe { ..good, par_meters: 719 }) fails Flaw.unsolved
  expect Puzzle(Recipe { ..good, wish: [:pippin] }) fails Flaw.unsolved
}

test "the order in which pieces were added doesn't make another map" {
  adds: List<Amendment> = [
    :add(round(:lake, 50, 200, 100)), :add(round(:island, 50, 200, 100)),
    :add(round(:lake, 40, 200, 100)), :add(village_at(:pippin, 700, 300)),
  ]
  expect recipe_with(adds, [straight_line]) == recipe_with(adds.reversed(), [straight_line])
}

test "a grand tour can be finished just if it sends at most 20 postcards" {
  chart = charted([
    :replace(millbrook, village_at(:millbrook, 220, 300)),
    :add(village_at(:pippin, 380, 300)),
    :allow(Allowance { forks: 5, bridges: 0 }),
  ])
  spurs = [480, 550, 620, 690].map(x => "{x},300 {x + 60},345")
  plan = planned(level_of(chart), [Text(straight_line)] + spurs)
  var sizes = Set<Int>()
  for setting in every_setting(level_of(chart), plan) {
    recipe = recipe_for(chart, setting)
    sizes.add(recipe.wish.size)
    if recipe.wish.size <= 20 {
      _ = Puzzle(recipe)
    } else {
      expect Puzzle(recipe) fails Flaw.breaks_limit
    }
  }

  expect sizes.has(20) and sizes.has(22)
}

test "a tour may have 1,000 rails and no more, however they're shared among its lines" {
  _ = Puzzle(chopped_recipe(1000))
  over = chopped_recipe(1001)
  whole = over.tour.lines.map(line => line[0]) + [spot(840, 300)]

  // A line with no points mustn't count as less than no rails.
  for lines in [over.tour.lines, [whole], [whole, []]] {
    expect Puzzle(Recipe { ..over, tour: Plan { lines } }) fails Flaw.too_many_rails
  }
}

test "a dashed line's rails don't count toward a tour's" {
  dashed: List<Point> = [spot(40, 300), spot(40, 320)]
  plan = Plan { lines: chopped_line(1000).lines + [dashed] }
  expect Puzzle(recipe_for(bare_grass, plan)).recipe.tour == chopped_line(1000)
}
