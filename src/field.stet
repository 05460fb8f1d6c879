// Where the eleven players stand.
import json { Json }
import ./ground { Spot }

// The nine fielders come first, and then the wicketkeeper and the bowler.
pub type Player = Int where 0 <= it < 11

pub const player_count = 11
pub const fielder_count = 9
pub const keeper: Player = 9
pub const bowler: Player = 10

// The bowler fields from the end of the follow-through.
const bowlers_spot = Spot { off: 0, forward: 16 }
const deepest_keeper = -25

// The character that stands for a player on the screen.
pub fn mark(player: Player) -> Char { "123456789WB".char_list()[player] }

pub fn may_stand(player: Player, spot: Spot) -> Bool {
  // Field's claim calls this, so it's spelled out here with none of the ground's constants.
  claim result == match player {
    10 => spot.off == 0 and spot.forward == 16
    9 => spot.off == 0 and -25 <= spot.forward <= -2
    else => spot.off * spot.off + (spot.forward - 9) * (spot.forward - 9) <= 60 * 60
      and (spot.off.abs() > 1 or spot.forward < -1 or spot.forward > 19)
  }

  if player == bowler { return spot == bowlers_spot }
  if player == keeper {
    return spot.off == 0 and deepest_keeper <= spot.forward < ground.strikers_stumps
  }

  spot.is_on_ground() and not spot.is_on_pitch()
}

pub type Field { pub readonly spots: [Spot; 11] }
  // Everyone is on the ground, in a place that suits their job.
  claim every player in 0..11 {
    @spots[player].is_on_ground() and may_stand(player, @spots[player])
  }
  // No two players stand on one spot.
  claim every a in 0..11 {
    every b in 0..a { @spots[a] != @spots[b] }
  }

pub Field is Json

// An everyday field, with a slip and two out on the boundary.
pub fn Field.standard() -> Field {
  Field {
    spots: [
      Spot { off: 4, forward: -14 },
      Spot { off: 30, forward: -39 },
      Spot { off: 24, forward: 0 },
      Spot { off: 23, forward: 15 },
      Spot { off: 11, forward: 31 },
      Spot { off: -11, forward: 31 },
      Spot { off: -23, forward: 15 },
      Spot { off: -24, forward: 0 },
      Spot { off: -23, forward: -43 },
      Spot { off: 0, forward: -12 },
      bowlers_spot,
    ],
  }
}

pub fn Field.has_room(self, player: Player, spot: Spot) -> Bool {
  may_stand(player, spot) and not @spots.has(spot)
}

// Returns the field with one player moved, or none if they can't move to that spot.
pub fn Field.moved(self, player: Player, spot: Spot) -> Field? {
  claim (result is not none) == @has_room(player, spot)
  claim if result is some(after) {
    every other in 0..11 {
      after.spots[other] == if other == player { spot } else { @spots[other] }
    }
  }

  if not @has_room(player, spot) { return none }
  var spots = @spots
  spots[player] = spot
  Field { spots }
}

pub table Heading | off: Int | forward: Int {
  off_side        | 1        | 0
  leg_side        | -1       | 0
  ahead           | 0        | 1
  back            | 0        | -1
}

pub type Stride = Int where 1 <= it <= 10

// Returns the field after a player takes a stride, or none if they can't go that way. They carry on
// past the pitch or a team-mate, and stop short at the rope.
pub fn Field.stepped(self, player: Player, heading: Heading, stride: Stride) -> Field? {
  for metres in stride..=2 * ground.boundary_radius {
    if @walked(player, heading, metres) is some(after) { return after }
  }

  for metres in reverse 1..stride {
    if @walked(player, heading, metres) is some(after) { return after }
  }

  none
}

fn Field.walked(self, player: Player, heading: Heading, metres: Int) -> Field? {
  from = @spots[player]
  off = from.off + heading.off * metres
  forward = from.forward + heading.forward * metres
  @moved(player, Spot { off, forward })
}
