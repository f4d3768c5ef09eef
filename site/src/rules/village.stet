import ./caboose { State }
import ./point { Point }

// The caboose visits a village when it comes this close to the middle.
pub const village_radius = 42

pub table Village | title: Str   | color: Literal {
  millbrook       | "Millbrook"  | "#b9770e"
  gull_point      | "Gull Point" | "#2471a3"
  st_agnes        | "St Agnes"   | "#7d4fa3"
  high_keep       | "High Keep"  | "#566573"
  pippin          | "Pippin"     | "#3c8031"
  merry_end       | "Merry End"  | "#c2407a"
}

// A village's place on one map.
pub data Stop { village: Village, at: Point }

// Whether the caboose was on the village's green anywhere along the rail that it has just rolled.
pub fn Stop.covers(self, state: State) -> Bool {
  @at.is_near_rail(village_radius, state.from, state.at)
}
