import ./charts {
  charted, chopped_line, chopped_recipe, hill_branch, loose_puzzle, two_villages, millbrook,
  recipe_with, round, straight_line, straight_puzzle, up_the_hill, village_at,
}
import ./design { Amendment, bare_grass }
import ./outing { Outing }
import ./plans { every_setting, planned }
import ./point { Point, spot }

test "the tour sets the goals, and earns all three stamps" {
  puzzle = straight_puzzle("Plain")
  expect puzzle.level().par_meters == 740 and puzzle.level().wish == [:millbrook]
  expect Outing(puzzle.level(), puzzle.recipe.tour).stamps_after(9999) == Stamp.all
}

test "a trip that misses a village, or never reaches the shed, finishes nothing" {
  pippin: Amendment = :add(village_at(:pippin, 480, 100))
  expect Puzzle(recipe_with([pippin], [straight_line])) fails Flaw.unsolved
  expect Puzzle(recipe_with([], ["120,300 600,300"])) fails Flaw.unsolved
  expect Puzzle(recipe_with([], [])) fails Flaw.unsolved
}

test "the tour keeps how its forks start, but no dashed line or forgotten fork" {
  chart = charted([up_the_hill])
  plan = planned(level_of(chart), [straight_line, hill_branch])
  forks = level_of(chart).build(plan).track.forks
  expect Puzzle(recipe_for(chart, plan)) fails Flaw.unsolved
  corner: List<Point> = [spot(500, 500), spot(512, 500), spot(512, 512)]
  untidy = Plan { lines: [corner] + plan.lines + plan.lines, thrown: [spot(9, 9)] + forks }
  expect Puzzle(recipe_for(chart, untidy)).recipe.tour == Plan { ..plan, thrown: forks }
}

test "a recipe is refused unless it's just what its tour would make" {
  good = straight_puzzle("Plain").recipe
  dashed: List<Point> = [spot(40, 300), spot(40, 320)]
  for bad in [
    Recipe { ..good, par_meters: 741 },
    Recipe { ..good, par_meters: 739 },
    Recipe { ..good, tour: Plan { lines: good.tour.lines + [dashed] } },
    Recipe { ..good, tour: Plan { ..good.tour, thrown: [spot(480, 300)] } },
    Recipe { ..good, design: good.design.with_change(:add(round(:lake, 310, 0, 0))) },
    Recipe { ..good, design: good.design.with_change(:remove(millbrook)), wish: [] },
  ] {
    expect Puzzle(bad) fails Flaw.breaks_limit
  }

  expect Puzzle(Recipe { ..good, par_meters: 719 }) fails Flaw.unsolved
  expect Puzzle(Recipe { ..good, wish: [:pippin] }) fails Flaw.unsolved
}

test "the order in which pieces were added doesn't make another map" {
  adds: List<Amendment> = [
    :add(round(:lake, 50, 200, 100)), :add(round(:island, 50, 200, 100)),
    :add(round(:lake, 40, 200, 100)), :add(village_at(:pippin, 700, 300)),
  ]
  expect recipe_with(adds, [straight_line]) == recipe_with(adds.reversed(), [straight_line])
}

test "a grand tour can be finished just if it sends at most 20 postcards" {
  chart = charted(two_villages)
  spurs = [480, 550, 620, 690].map(x => "{x},300 {x + 60},345")
  plan = planned(level_of(chart), [Text(straight_line)] + spurs)
  var sizes = Set<Int>()
  for setting in every_setting(level_of(chart), plan) {
    recipe = recipe_for(chart, setting)
    sizes.add(recipe.wish.size)
    if recipe.wish.size <= 20 {
      _ = Puzzle(recipe)
    } else {
      expect Puzzle(recipe) fails Flaw.breaks_limit
    }
  }

  expect sizes.has(20) and sizes.has(22)
}

test "a tour may have 1,000 rails and no more, however they're shared among its lines" {
  _ = Puzzle(chopped_recipe(1000))
  over = chopped_recipe(1001)
  whole = over.tour.lines.map(line => line[0]) + [spot(840, 300)]

  // A line with no points mustn't count as less than no rails.
  for lines in [over.tour.lines, [whole], [whole, []]] {
    expect Puzzle(Recipe { ..over, tour: Plan { lines } }) fails Flaw.too_many_rails
  }
}

test "a dashed line's rails don't count toward a tour's" {
  dashed: List<Point> = [spot(40, 300), spot(40, 320)]
  plan = Plan { lines: chopped_line(1000).lines + [dashed] }
  expect Puzzle(recipe_for(bare_grass, plan)).recipe.tour == chopped_line(1000)
}

test "a tightened map is the one that Finish would make of the shorter tour, without dashed lines" {
  loose = loose_puzzle()
  plan = planned(loose.level(), [straight_line])
  dashed: List<Point> = [spot(40, 300), spot(40, 320)]
  untidy = Plan { lines: [dashed] + plan.lines + plan.lines, thrown: [spot(9, 9)] }
  expect loose.meters() == 820 and loose.tightened(untidy) == straight_puzzle("Untitled")
  expect loose.tightened(planned(loose.level(), ["120,300 600,300"])) fails Flaw.unsolved
  expect loose.tightened(Plan {}) fails Flaw.unsolved
  expect loose.tightened(chopped_line(1000)).meters() == 720
  expect loose.tightened(chopped_line(1001)) fails Flaw.too_many_rails
}

test "a tour is shorter only by whole meters, as they're shown" {
  loose = loose_puzzle()
  for (tenths, par) in [(994, some(839)), (996, none), (1000, none), (1100, none)] {
    spare: List<Point> = [spot(300, 100), spot(350, 100), Point { x: 3000 + tenths, y: 1000 }]
    plan = Plan { lines: chopped_line(60).lines + [spare] }
    if par is some(meters) {
      expect loose.tightened(plan).level().par_meters == meters
    } else {
      expect loose.tightened(plan) fails NoShorter {}
    }
  }
}

test "a shorter tour tightens a map just if its trip earns all three stamps there" {
  chart = charted(two_villages)
  spurs = [480, 560, 640].map(x => "{x},300 {x + 60},345")
  own = planned(level_of(chart), [Text(straight_line), "300,100 360,100"] + spurs[..2])
  puzzle = Puzzle(recipe_for(chart, every_setting(level_of(chart), own)[1]))
  var outcomes = Set<(Bool, Int)>()
  for count in 0..=3 {
    lines = planned(puzzle.level(), [Text(straight_line)] + spurs[..count])
    for plan in every_setting(puzzle.level(), lines) {
      stamps = Outing(puzzle.level(), plan).stamps_after(99_999)
      is_shorter = puzzle.level().meters_drawn(puzzle.level().build(plan)) < puzzle.meters()
      outcomes.add((is_shorter, stamps.size))
      if not is_shorter {
        expect puzzle.tightened(plan) fails NoShorter {}
      } else if stamps == Stamp.all {
        tight = puzzle.tightened(plan).recipe
        expect tight.tour == plan and tight.wish == puzzle.recipe.wish
      } else {
        expect puzzle.tightened(plan) fails Flaw.unsolved
      }
    }
  }

  expect outcomes.has((true, 3)) and outcomes.has((true, 2)) and outcomes.has((false, 3))
}
