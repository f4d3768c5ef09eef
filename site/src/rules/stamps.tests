// These are spoilers. They show that every stamp can be earned.
import ./atlas { levels }
import ./plans { every_setting, hint_pegs, planned }

// The strokes for each map, in the atlas's order.
const thrifty: List<List<Text>> = [
  ["478,290 510,235 650,205 810,280 855,380 860,460"],
  ["120,130 290,170 480,285 560,298 700,300", "505,293 440,310 300,420 130,480"],
  [
    "110,190 280,285 400,300 500,295 600,230 700,165 790,205 835,300 800,390 725,445",
    "330,297 250,325 120,420",
  ],
  [
    "90,110 125,195 200,270 300,300 470,300 590,255 742,140",
    "520,290 600,340 742,455",
    "230,285 160,310 105,410 90,485",
  ],
  [
    "100,450 160,380 195,260 182,145",
    "150,400 230,340 420,310 600,330 740,440 840,500",
    "400,311 470,280 495,145",
    "580,324 680,335 785,280 820,145",
  ],
  [
    "130,300 855,300",
    "315,300 375,250 395,110",
    "375,300 318,350 302,480",
    "630,300 690,255 722,110",
    "565,300 618,350 630,480",
  ],
  [
    "105,300 160,220 205,120 280,100 495,112 495,200 280,290 195,390 220,480 350,490 510,465 740,325 845,300",
  ],
]

const wishful: List<List<Text>> = [
  [
    "390,468 500,425 610,290 720,260 825,295 865,250 800,205 690,190 650,140 720,95 870,140 930,280 880,400 860,460",
  ],
  [
    "120,130 220,130 310,150 340,260 300,380 330,460 420,440 470,340 560,305 730,300",
    "225,130 150,175 125,280 160,380 190,430 170,472 130,480",
  ],
  hint_pegs(levels[2]),
  [
    "90,110 120,140 190,165 215,245 280,298 470,300 590,255 770,115",
    "490,297 590,345 770,480",
    "285,299 210,295 130,225 60,260 70,380 90,485",
  ],
  hint_pegs(levels[4]),
  hint_pegs(levels[5]),
  [
    "105,300 260,300 400,300 490,230 510,110 570,95 585,160 545,300 500,440 530,505 600,470 670,350 760,302 845,300",
    "330,300 420,265 460,190 400,115 195,95",
    "400,300 455,350 430,470 330,505 195,500",
  ],
]

fn best_stamps(level: Level, strokes: [Text]) -> List<Stamp> {
  all = every_setting(level, planned(level, strokes)).flat_map(plan => {
    layout = level.build(plan)
    earned(level, layout, level.release(layout, plan))
  })

  Stamp.all.filter(stamp => all.has(stamp))
}

test "each map's Thrifty stamp can be earned, but not by tracing its hint" {
  number = each(0..levels.size)
  expect best_stamps(levels[number], thrifty[number]).has(:thrift)
  expect not best_stamps(levels[number], hint_pegs(levels[number])).has(:thrift)
}

test "each map's special delivery can be made" {
  number = each(0..levels.size)
  expect best_stamps(levels[number], wishful[number]).has(:wish)
}

test "the same postcards in another order aren't the special delivery" {
  expect best_stamps(levels[0], hint_pegs(levels[0])) == [:tour]
}

test "a tour is thrifty at par, but not a meter over" {
  meters = levels[0].meters_drawn(levels[0].build(planned(levels[0], thrifty[0])))
  expect best_stamps(Level { ..levels[0], par_meters: meters }, thrifty[0]).has(:thrift)
  expect best_stamps(Level { ..levels[0], par_meters: meters - 1 }, thrifty[0]) == [:tour]
}

test "laying nothing isn't thrifty" { expect best_stamps(levels[0], []).is_empty() }
