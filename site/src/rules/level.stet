// A map to play on, and what comes of a player's plan for it.
import ./caboose { State }
import ./curve
import ./hint { Hint }
import ./land { Circle, Land }
import ./layout { Allowance, Layout }
import ./point { Point }
import ./sketch { rail_length }
import ./track { Track }
import ./trip { Trip, travel }
import ./vector { Vector }
import ./village { Stop, Village }

// No track may come this close to the middle of the yard or the shed.
pub const grounds_radius = 28

// The yard or the shed. Each has a stub of track, of which only the outer end can be joined.
pub data Terminus { at: Point, heading: F64 }

fn Terminus.stub(self) -> List<Point> {
  rail = Vector.facing(@heading) * rail_length
  List.filled_by(6, i => (Vector.at(@at) + rail * F64(i)).point())
}

fn Terminus.grounds(self) -> Circle { Circle { center: @at, radius: grounds_radius } }

// The track that's `given` is written as pegs for a stroke to pass through.
pub data Level {
  title: Text,
  brief: Text,
  yard: Terminus,
  shed: Terminus,
  stops: List<Stop>,
  shores: List<List<Vector>> = [],
  lakes: List<Circle> = [],
  islands: List<Circle> = [],
  crags: List<Circle> = [],
  given: List<Text> = [],
  allowance: Allowance,
  // The most track that a thrifty tour may use.
  par_meters: Int,
  // The strip of postcards that the special delivery asks for.
  wish: List<Village>,
  hint: Hint,
}

// All that a player decides: the lines to lay, and which forks start out set to their side branch.
pub data Plan { lines: List<List<Point>> = [], thrown: List<Point> = [] }

pub type Edit = draw(line: List<Point>) | erase(line: List<Point>) | flip(fork: Point) | clear

pub fn Level.land(self) -> Land {
  obstacles = @crags + [@yard.grounds(), @shed.grounds()]
  Land { shores: @shores, lakes: @lakes, islands: @islands, obstacles }
}

// Whether the layout has this map's allowance, and begins with its yard, shed and given track.
pub spec fn Level.owns(self, layout: Layout) -> Bool {
  layout.allowance == @allowance
    and layout.lines.size >= 2 + @given.size
    and layout.lines[0] == @yard.stub()
    and layout.lines[1] == @shed.stub()
}

fn Level.bare_layout(self) -> Layout {
  claim if succeeds { @owns(result) and result.lines.size == 2 + @given.size }

  var layout = Layout(@allowance)
  layout.lay(@yard.stub(), Land {})
  layout.lay(@shed.stub(), Land {})
  for pegs in @given {
    layout.lay(sketch.fit(curve.from_pegs(pegs), layout, @land(), 20.0), @land())
  }

  layout
}

// A line that's refused is left out, so not even a plan that was edited by hand can break a rule.
pub fn Level.build(self, plan: Plan) -> Layout {
  claim @owns(result)
  claim every line in result.lines[2 + @given.size..] {
    plan.lines.has(line) and result.respects_land(line, @land())
  }

  // No line is left out without being tried.
  claim every line in plan.lines { line.size < 2 or Layout.lay(line: line) called }

  var layout = @bare_layout() catch _ { panic("a level's own track keeps the rules") }
  land = @land()
  for line in plan.lines {
    if line.size < 2 { continue }
    layout.lay(line, land) catch _ { continue }
  }

  layout
}

// The player's own lines come after the two stubs and the track that's given.
pub fn Level.drawn_lines(self, layout: Layout) -> List<List<Point>> {
  layout.lines[2 + @given.size..]
}

// The plan's lines that break a rule. One may need a bridge too many since another was erased, or
// have been saved under older rules. It stays in the plan, and is laid again once it can be.
pub fn Level.unlaid_lines(self, layout: Layout, plan: Plan) -> List<List<Point>> {
  claim every line: List<Point> {
    result.has(line)
      == (plan.lines.has(line) and line.size >= 2 and not @drawn_lines(layout).has(line))
  }

  drawn = @drawn_lines(layout)
  plan.lines.filter(line => line.size >= 2 and not drawn.has(line))
}

// The plan without its dashed lines, or any setting for a fork that isn't there.
pub fn Level.laid_part(self, layout: Layout, plan: Plan) -> Plan {
  claim result.lines == @drawn_lines(layout)
  claim every at: Point {
    result.thrown.has(at) == (plan.thrown.has(at) and layout.track.forks.has(at))
  }

  Plan {
    lines: @drawn_lines(layout),
    thrown: layout.track.forks.filter(fork => plan.thrown.has(fork)),
  }
}

pub fn Level.edited(self, plan: Plan, change: Edit) -> Plan {
  // No line is lost unless the player takes it up, and none appears unless it's drawn.
  claim every line: List<Point> {
    result.lines.has(line)
      == (change == :draw(line)
        or (plan.lines.has(line) and change != :erase(line) and change != :clear))
  }

  // A new line comes last, so it can't take a fork or a bridge from an older one.
  claim if change is :draw(line) { result.lines == plan.lines + [line] }

  match change {
    :draw(line) => Plan { ..plan, lines: plan.lines + [line] }
    :erase(line) => {
      lines = plan.lines.filter(other => other != line)
      forks = @build(Plan { lines }).track.forks
      Plan { lines, thrown: plan.thrown.filter(fork => forks.has(fork)) }
    }
    :flip(fork) => {
      others = plan.thrown.filter(thrown => thrown != fork)
      Plan { ..plan, thrown: if plan.thrown.has(fork) { others } else { others + [fork] } }
    }
    :clear => Plan {}
  }
}

pub fn Level.meters_drawn(self, layout: Layout) -> Int {
  @drawn_lines(layout).sum(line => curve.meters(line)).round().to_int_clamped()
}

// Whether the caboose is on the yard's stub, heading out, with each fork as the player set it.
pub spec fn Level.is_start(self, state: State, track: Track, plan: Plan) -> Bool {
  state.from == @yard.stub()[1]
    and state.at == @yard.stub()[2]
    and state.switches.size == track.forks.size
    and every i, fork in track.forks { (state.switches[i] == :side) == plan.thrown.has(fork) }
}

pub fn Level.start(self, layout: Layout, plan: Plan) -> State {
  claim @is_start(result, layout.track, plan)
  claim if @owns(layout) { result.is_on(layout.track) }

  stub = @yard.stub()
  State {
    from: stub[1],
    at: stub[2],
    switches: layout.track.forks.map(fork => if plan.thrown.has(fork) { :side } else { :main }),
  }
}

pub fn Level.release(self, layout: Layout, plan: Plan) -> Trip {
  claim @is_start(result.states[0], layout.track, plan)
  claim result.is_true_to(layout.track, result.states[0], @shed.at)

  travel(layout.track, @start(layout, plan), @shed.at)
}
