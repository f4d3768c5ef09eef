// The maps, from the easiest to the hardest.
import ./curve
import ./land { Circle }
import ./layout { Allowance }
import ./level { Level, Terminus }
import ./point { spot }
import ./vector { Vector, positions }
import ./village { Stop, Village }

pub const levels: List<Level> = [
  once_around,
  there_and_back,
  far_shore,
  stepping_stones,
  clockwork,
  archipelago,
  open_country,
]

const once_around = Level {
  title: "Once Around",
  brief: "The caboose has no brakes, and this ring goes nowhere. Draw a branch off it, through the far villages and into the shed.",
  yard: Terminus { at: spot(60, 500), heading: 0.0 },
  shed: Terminus { at: spot(860, 520), heading: -90.0 },
  stops: [
    stop(:millbrook, 478, 270), stop(:st_agnes, 215, 215), stop(:pippin, 670, 170),
    stop(:merry_end, 850, 290),
  ],
  shores: [
    shore("250,270 330,225 420,260 410,350 370,440 270,430 270,350"),
    oval(670, 500, 95, 58),
  ],
  crags: [crag(90, 90, 46), crag(725, 335, 40)],
  given: ["120,500 300,500 430,440 478,290 390,165 250,185 175,320 205,440 275,490 330,496"],
  allowance: Allowance { forks: 2, bridges: 1 },
  par_meters: 600,
  wish: [:millbrook, :st_agnes, :merry_end, :pippin],
  hint: :sketch(["390,468 500,425 590,290 670,175 780,175 850,290 860,460"]),
}

const there_and_back = Level {
  title: "There and Back",
  brief: "One bridge has to do for both ways. Luckily, every loose end gets a buffer that bounces the caboose back.",
  yard: Terminus { at: spot(60, 130), heading: 0.0 },
  shed: Terminus { at: spot(70, 480), heading: 0.0 },
  stops: [stop(:high_keep, 310, 140), stop(:pippin, 320, 450), stop(:gull_point, 735, 300)],
  shores: [
    shore(
      "500,50 660,10 760,90 900,40 960,230 900,360 950,520 760,600 660,490 520,560 525,390 525,220 570,160"
    ),
    oval(735, 300, 100, 85),
  ],
  crags: [crag(215, 300, 48)],
  allowance: Allowance { forks: 1, bridges: 1 },
  par_meters: 1060,
  wish: [:high_keep, :pippin, :gull_point, :pippin, :high_keep],
  hint: :sketch([
    "120,130 280,135 360,210 450,290 560,300 730,300",
    "470,294 390,340 330,440 240,480 130,480",
  ]),
}

const far_shore = Level {
  title: "The Far Shore",
  brief: "A line can curl round and join itself. The caboose takes a loop like that one way, and next time the other.",
  yard: Terminus { at: spot(50, 190), heading: 0.0 },
  shed: Terminus { at: spot(60, 420), heading: 0.0 },
  stops: [
    stop(:millbrook, 310, 300), stop(:st_agnes, 700, 130), stop(:high_keep, 870, 300),
    stop(:merry_end, 700, 470),
  ],
  shores: [
    shore(
      "250,-150 640,-150 560,130 490,240 490,360 570,480 620,750 240,750 310,500 400,370 400,230 310,110"
    ),
  ],
  crags: [crag(720, 300, 66), crag(895, 75, 38)],
  allowance: Allowance { forks: 2, bridges: 1 },
  par_meters: 1330,
  wish: [
    :millbrook, :st_agnes, :high_keep, :merry_end, :millbrook, :merry_end, :high_keep, :st_agnes,
    :millbrook,
  ],
  hint: :sketch([
    "110,190 170,230 260,295 400,300 500,300 560,288 620,230 690,135 810,170 870,300 810,440 700,465 625,370 570,318 515,301",
    "265,297 190,345 160,395 120,420",
  ]),
}

const stepping_stones = Level {
  title: "Stepping Stones",
  brief: "The outer islands are too far apart to bridge. Let a switch send the caboose to each in turn.",
  yard: Terminus { at: spot(90, 50), heading: 90.0 },
  shed: Terminus { at: spot(90, 545), heading: -90.0 },
  stops: [stop(:merry_end, 110, 195), stop(:gull_point, 770, 115), stop(:st_agnes, 770, 480)],
  shores: [
    shore("220,-200 1300,-200 1300,800 200,800 250,480 320,300 240,120"),
    oval(520, 300, 120, 90),
    oval(765, 120, 100, 72),
    oval(765, 485, 100, 72),
  ],
  allowance: Allowance { forks: 2, bridges: 3 },
  par_meters: 1370,
  wish: [:gull_point, :st_agnes, :merry_end],
  hint: :sketch([
    "90,110 115,200 190,280 300,300 470,300 590,255 770,115",
    "490,297 590,345 770,480",
    "260,298 160,345 100,430 90,485",
  ]),
}

const clockwork = Level {
  title: "Clockwork",
  brief: "Three islands, three forks. Click a fork's yellow arrow to choose which way it points at the start.",
  yard: Terminus { at: spot(40, 450), heading: 0.0 },
  shed: Terminus { at: spot(900, 500), heading: 180.0 },
  stops: [stop(:gull_point, 170, 110), stop(:millbrook, 500, 110), stop(:high_keep, 830, 110)],
  shores: [
    shore("-300,-200 1300,-200 1200,300 830,265 660,310 500,260 330,310 170,260 -200,300"),
    oval(170, 115, 72, 70),
    oval(500, 115, 72, 70),
    oval(830, 115, 72, 70),
  ],
  crags: [crag(330, 540, 42)],
  allowance: Allowance { forks: 3, bridges: 3 },
  par_meters: 1650,
  wish: [:gull_point, :millbrook, :gull_point, :high_keep, :gull_point, :millbrook, :gull_point],
  hint: :sketch([
    "100,450 400,450 700,470 840,500",
    "135,450 205,390 200,260 170,115",
    "400,450 480,380 500,260 500,115",
    "690,469 790,410 825,270 830,115",
  ]),
}

const archipelago = Level {
  title: "Archipelago",
  brief: "There's hardly room to turn round. Which way each fork faces decides who gets a postcard first.",
  yard: Terminus { at: spot(70, 300), heading: 0.0 },
  shed: Terminus { at: spot(915, 300), heading: 180.0 },
  stops: [
    stop(:pippin, 400, 75), stop(:st_agnes, 300, 515), stop(:gull_point, 730, 75),
    stop(:merry_end, 630, 515),
  ],
  shores: [
    shore("-400,-400 1400,-400 1400,1000 -400,1000"),
    oval(90, 300, 95, 75),
    oval(345, 300, 100, 80),
    oval(630, 300, 100, 80),
    oval(905, 300, 90, 65),
    oval(400, 78, 75, 62),
    oval(300, 520, 75, 62),
    oval(730, 78, 75, 62),
    oval(630, 520, 75, 62),
  ],
  allowance: Allowance { forks: 4, bridges: 7 },
  par_meters: 1620,
  wish: [:gull_point, :st_agnes, :merry_end, :pippin],
  hint: :sketch([
    "130,300 855,300",
    "290,300 370,250 395,170 400,80",
    "400,300 325,350 302,430 300,510",
    "620,300 690,255 720,170 730,80",
    "550,300 610,350 628,430 630,510",
  ]),
}

const open_country = Level {
  title: "Open Country",
  brief: "Six villages, and plenty to build with. Make the shortest tour you can, or the silliest.",
  yard: Terminus { at: spot(45, 300), heading: 0.0 },
  shed: Terminus { at: spot(905, 300), heading: 180.0 },
  stops: [
    stop(:millbrook, 260, 300), stop(:high_keep, 190, 95), stop(:st_agnes, 520, 90),
    stop(:gull_point, 760, 300), stop(:merry_end, 520, 500), stop(:pippin, 190, 500),
  ],
  shores: [oval(350, 190, 85, 42), oval(810, 110, 125, 68), oval(770, 500, 105, 58)],
  crags: [crag(360, 405, 42), crag(625, 205, 32)],
  allowance: Allowance { forks: 5, bridges: 4 },
  par_meters: 1800,
  wish: [
    :millbrook, :high_keep, :millbrook, :pippin, :millbrook, :high_keep, :millbrook, :st_agnes,
    :merry_end, :gull_point,
  ],
  hint: :sketch([
    "105,300 150,260 130,170 190,95 350,70 520,95 520,230 400,290 260,305 170,400 195,500 350,535 520,500 640,370 760,302 845,300",
  ]),
}

fn stop(village: Village, x: Int, y: Int) -> Stop { Stop { village, at: spot(x, y) } }

fn crag(x: Int, y: Int, radius: Int) -> Circle { Circle { center: spot(x, y), radius } }

fn shore(corners: Str) -> List<Vector> { curve.rounded(positions(corners)) }

// A pond or an island, with a few bays that depend on where it is.
fn oval(x: Int, y: Int, across: Int, down: Int) -> List<Vector> {
  curve.rounded(List.filled_by(10, corner => {
    out = Vector.facing(F64(corner * 36)) * (1.05 + 0.09 * F64(x + y + corner * corner * 5).sin())
    Vector(F64(x) + out.x * F64(across), F64(y) + out.y * F64(down))
  }))
}
