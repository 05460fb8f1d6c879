// The ground and its markings, measured in whole metres from the striker.

// The boundary is a circle around the middle of the pitch.
pub const boundary_radius = 60
pub const middle_of_pitch = 9
pub const strikers_stumps = -1
pub const bowlers_stumps = 19

// The circle is 30 yards from each set of stumps. This is the square of that distance in metres,
// rounded down.
pub const circle_squared = 752

// Wide enough for the whole ground, with room to step off it.
pub type Metres = Int where -200 <= it <= 200

// `off` is towards the striker's off side, and `forward` is towards the bowler.
pub data Spot { off: Metres, forward: Metres }

// A field is always measured from the striker's own off side, so the same spots serve either hand.
// Mirroring changes which way round they lie on the ground, under shots that stay where they went.
pub table Hand | title: Str {
  right        | "right-handed"
  left         | "left-handed"
}

pub fn Hand.other(self) -> Hand {
  if self is :right { :left } else { :right }
}

pub const striker = Spot { off: 0, forward: 0 }
pub const middle = Spot { off: 0, forward: middle_of_pitch }

pub fn Spot.squared_distance(self, other: Spot) -> Int {
  across = @off - other.off
  along = @forward - other.forward
  across * across + along * along
}

pub fn Spot.mirrored(self) -> Spot { Spot { off: -@off, forward: @forward } }

pub fn Spot.metres_from_bat(self) -> F64 { F64(@squared_distance(striker)).sqrt() }

pub fn Spot.is_on_ground(self) -> Bool {
  @squared_distance(middle) <= boundary_radius * boundary_radius
}

pub fn all_spots() -> List<Spot> {
  claim every spot in result { spot.is_on_ground() }
  claim every spot: Spot {
    if spot.is_on_ground() { result.has(spot) }
  }

  var spots = List<Spot>()
  for along in -boundary_radius..boundary_radius + 1 {
    for off in -boundary_radius..boundary_radius + 1 {
      invariant every spot: Spot {
        if spot.is_on_ground() and (spot.forward, spot.off) < (middle_of_pitch + along, off) {
          spots.has(spot)
        }
      }

      spot = Spot { off, forward: middle_of_pitch + along }
      if spot.is_on_ground() { spots.push(spot) }
    }
  }

  spots
}

pub fn Spot.is_on_pitch(self) -> Bool {
  -1 <= @off <= 1 and strikers_stumps <= @forward <= bowlers_stumps
}

// The circle is two half circles, one around each set of stumps, joined by straight lines.
pub fn Spot.is_inside_circle(self) -> Bool {
  claim result == is_within_30_yards(self)

  nearest = Spot { off: 0, forward: @forward.clamp(strikers_stumps, bowlers_stumps) }
  @squared_distance(nearest) <= circle_squared
}

// A close catcher is within 15 yards of the striker.
pub fn Spot.is_close(self) -> Bool { @squared_distance(striker) <= circle_squared / 4 }

// These are how an umpire would measure, with a tape in yards. They share nothing with the code.
pub spec fn is_within_30_yards(spot: Spot) -> Bool {
  past_the_stumps = max(0, max(-1 - spot.forward, spot.forward - 19))
  is_within_yards(30, spot.off, past_the_stumps)
}

// A yard is 0.9144 m.
pub spec fn is_within_yards(yards: Int, across: Int, along: Int) -> Bool {
  (across * across + along * along) * 10_000 * 10_000 <= yards * 9144 * yards * 9144
}

// This is 0 straight down the ground, 90 square of the wicket on either side, and 180 behind it.
pub fn Spot.degrees_from_straight(self) -> Int {
  degrees = F64(@off.abs()).atan2(F64(@forward)).to_degrees()
  degrees.round().to_int(0, 180) else panic("an angle is at most half a turn")
}

test "the circle is 30 yards from the line between the stumps" {
  expect Spot { off: 27, forward: each(-1, 9, 19) }.is_inside_circle()
  expect not Spot { off: -28, forward: each(-1, 9, 19) }.is_inside_circle()
  expect Spot { off: 0, forward: each(-28, 46) }.is_inside_circle()
  expect not Spot { off: 0, forward: each(-29, 47) }.is_inside_circle()
}

test "the boundary is nearer behind the striker than in front" {
  expect Spot { off: 0, forward: 69 }.is_on_ground()
  expect not Spot { off: 0, forward: 70 }.is_on_ground()
  expect Spot { off: 0, forward: -51 }.is_on_ground()
  expect not Spot { off: 0, forward: -52 }.is_on_ground()
}
