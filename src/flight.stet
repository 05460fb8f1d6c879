// How a shot travels, what it's worth, and how far a fielder can run meanwhile.
import ./ground { Spot }
import ./shots { Shot }

// These are in metres and seconds.
const gravity = 9.8
const grass_deceleration = 5.0
const lowest_loft = 1.0  // A lower shot counts as along the ground.
const speed_kept_on_landing = 0.5
const reaction_time = 0.5
const running_speed = 5.0
const arms_reach = 1.5
const highest_reach = 2.5

pub type Runs = Int where 0 <= it <= 6

// A place where the ball could be fielded. A player gets there in time if the square of their
// distance from it is at most `reach_squared`.
pub data Waypoint { spot: Spot, reach_squared: Size, is_airborne: Bool }

pub type WholeDegrees = Int where 0 <= it < 360

pub type Flight {
  // From straight down the ground, round by the off side.
  pub readonly degrees: WholeDegrees,
  // What the shot scores if nobody reaches it.
  pub readonly runs: Runs,
  // Where it comes to rest or crosses the rope.
  pub readonly end: Spot,
  // About a metre apart, in the order that the ball passes them.
  pub readonly waypoints: List<Waypoint>,
} where every index in 1..waypoints.size { waypoints[index].can_follow(waypoints[index - 1]) }
  // Nobody fields a ball beyond the rope, and only a ball that crosses it is a four or a six.
  claim every waypoint in @waypoints { waypoint.spot.is_on_ground() }
  claim (@runs >= 4) == not @end.is_on_ground()

// A ball that has bounced is never a catch again, and one that has left the circle stays out of it.
// The search for the best move relies on that. It's checked as each flight is made, because the
// prover can't follow a sine and its rounding.
pub fn Waypoint.can_follow(self, earlier: Waypoint) -> Bool {
  (earlier.is_airborne or not @is_airborne)
    and (earlier.spot.is_inside_circle() or not @spot.is_inside_circle())
}

// The two are one path over the ground, as strikers of opposite hands would measure it.
pub spec fn is_same_path(one: Flight, other: Flight) -> Bool {
  one.runs == other.runs
    and (one.degrees + other.degrees) % 360 == 0
    and is_same_place(one.end, other.end)
    and one.waypoints.size == other.waypoints.size
    and every index in 0..one.waypoints.size {
      is_same_place(one.waypoints[index].spot, other.waypoints[index].spot)
        and one.waypoints[index].reach_squared == other.waypoints[index].reach_squared
        and one.waypoints[index].is_airborne == other.waypoints[index].is_airborne
    }
}

spec fn is_same_place(one: Spot, other: Spot) -> Bool {
  one.off == -other.off and one.forward == other.forward
}

// The ball flies in a parabola for `carry` metres, and then slows evenly over `roll` more.
type Path { carry: F64, peak: F64, air_time: F64, roll: F64 }

fn Path.of(shot: Shot) -> Path {
  if shot.height < lowest_loft {
    return Path { carry: 0.0, peak: 0.0, air_time: 0.0, roll: shot.distance }
  }

  air_time = 2.0 * (2.0 / gravity * shot.height).sqrt()
  speed = speed_kept_on_landing * shot.distance / air_time
  roll = speed * speed / (2.0 * grass_deceleration)
  Path { carry: shot.distance, peak: shot.height, air_time, roll }
}

fn Path.is_airborne(self, along: F64) -> Bool { @peak > 0.0 and along <= @carry }

// A ball that goes straight up is only of interest as it comes down.
fn Path.share_flown(self, along: F64) -> F64 {
  if along < @carry { along / @carry } else { 1.0 }
}

fn Path.height_at(self, along: F64) -> F64 {
  share = @share_flown(along)
  @peak * (4.0 * share * (1.0 - share))
}

fn Path.time_at(self, along: F64) -> F64 {
  if @is_airborne(along) { return @air_time * @share_flown(along) }
  @air_time + time_to_roll(@roll) - time_to_roll(@carry + @roll - along)
}

fn time_to_roll(metres: F64) -> F64 { (2.0 / grass_deceleration * metres).sqrt() }

// Steps a metre at a time, without skipping the place where the ball lands or stops.
fn Path.next(self, along: F64) -> F64 {
  min(along + 1.0, if along < @carry { @carry } else { @carry + @roll })
}

// This is for a right-hander, whose off side is clockwise. A shot to the leg side is worked out as
// its reflection, so that both sides are rounded alike.
pub fn Flight.of(shot: Shot) -> Flight {
  if shot.direction <= 180.0 { return to_off_side(shot) }
  to_off_side(Shot { ..shot, direction: 360.0 - shot.direction }).mirrored()
}

// Returns the flight as a striker of the other hand would measure it.
pub fn Flight.mirrored(self) -> Flight {
  claim is_same_path(result, self)

  Flight {
    degrees: (360 - @degrees) % 360,
    runs: @runs,
    end: @end.mirrored(),
    waypoints: @waypoints.map(waypoint => Waypoint { ..waypoint, spot: waypoint.spot.mirrored() }),
  }
}

fn to_off_side(shot: Shot) -> Flight {
  degrees = shot.direction.round().to_int(0, 180) else panic("the off side is half a turn")
  path = Path.of(shot)
  var waypoints = List<Waypoint>(), along = 0.0
  loop {
    along = path.next(along)
    spot = spot_along(shot.direction, along)
    is_airborne = path.is_airborne(along)
    if not spot.is_on_ground() {
      return Flight { degrees, runs: if is_airborne { 6 } else { 4 }, end: spot, waypoints }
    }

    time = path.time_at(along)
    if time >= reaction_time and path.height_at(along) <= highest_reach {
      waypoints.push(Waypoint { spot, reach_squared: reach_squared(time), is_airborne })
    }

    if along >= path.carry + path.roll {
      return Flight { degrees, runs: runs_taken(along), end: spot, waypoints }
    }
  }
}

fn spot_along(direction: F64, metres: F64) -> Spot {
  angle = direction.to_radians()
  Spot { off: whole_metres(metres * angle.sin()), forward: whole_metres(metres * angle.cos()) }
}

fn whole_metres(metres: F64) -> ground.Metres {
  metres.round().to_int(-200, 200) else panic("the ball is only followed as far as the rope")
}

fn reach_squared(time: F64) -> Size {
  // Nobody needs to run farther than across the ground.
  reach = min(arms_reach + running_speed * (time - reaction_time), F64(2 * ground.boundary_radius))
  (reach * reach).floor().to_int(0, 40_000) else panic("a reach is at most the ground's width")
}

// What the batters run for a ball that stops this far from the bat.
fn runs_taken(metres: F64) -> Runs {
  if metres < 10.0 { 0 } else if metres < 35.0 { 1 } else if metres < 55.0 { 2 } else { 3 }
}
