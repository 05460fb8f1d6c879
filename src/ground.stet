// The ground and its markings, measured in whole metres from the striker.

// The boundary is a circle around the middle of the pitch.
pub const boundary_radius = 60
pub const middle_of_pitch = 9
pub const strikers_stumps = -1
pub const bowlers_stumps = 19

// Wide enough for the whole ground, with room to step off it.
pub type Metres = Int where -200 <= it <= 200

// `off` is towards the striker's off side, and `forward` is towards the bowler.
pub data Spot { off: Metres, forward: Metres }

pub const striker = Spot { off: 0, forward: 0 }
pub const middle = Spot { off: 0, forward: middle_of_pitch }

pub fn Spot.squared_distance(self, other: Spot) -> Int {
  across = @off - other.off
  along = @forward - other.forward
  across * across + along * along
}

pub fn Spot.metres_from_bat(self) -> F64 { F64(@squared_distance(striker)).sqrt() }

pub fn Spot.is_on_ground(self) -> Bool {
  @squared_distance(middle) <= boundary_radius * boundary_radius
}

pub fn Spot.is_on_pitch(self) -> Bool {
  -1 <= @off <= 1 and strikers_stumps <= @forward <= bowlers_stumps
}

test "the boundary is nearer behind the striker than in front" {
  expect Spot { off: 0, forward: 69 }.is_on_ground()
  expect not Spot { off: 0, forward: 70 }.is_on_ground()
  expect Spot { off: 0, forward: -51 }.is_on_ground()
  expect not Spot { off: 0, forward: -52 }.is_on_ground()
}
