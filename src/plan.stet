// A way around the course that the coach wants to try.
import ./geometry { Point }
import ./room { Room }

pub const most_plans = 4

// A place to pass `within` this many centimeters of, once the first `buoys_before` are rounded.
pub data PlanPoint { buoys_before: Size, at: Point, within: Room }

pub data Plan { name: Text, points: List<PlanPoint> }
