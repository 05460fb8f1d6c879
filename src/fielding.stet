// Which shots a field reaches, who gets the credit, and how many runs that saves.
import ./field { Field, Player }
import ./flight { Flight, Runs, Waypoint }
import ./ground { Spot }

// A shot that was caught or cut off. `waypoint` is a position in its flight's list.
pub data Stop { player: Player, waypoint: Size, is_catch: Bool, saved: Runs }

// One player's part in a report. Their stops include their catches.
pub data Share { stops: Size = 0, catches: Size = 0, saved: Size = 0 }

pub data Report {
  // One for each shot, which is none if nobody reaches it.
  stops: List<Stop?>,
  shares: [Share; 11],
  conceded: Size,
}

pub fn Report.saved(self) -> Int { @shares.sum(share => share.saved) }

pub fn reaches(from: Spot, waypoint: Waypoint) -> Bool {
  from.squared_distance(waypoint.spot) <= waypoint.reach_squared
}

// A catch or a stop inside the circle gives nothing away. A stop outside it allows a single.
pub fn runs_saved_at(waypoint: Waypoint, runs: Runs) -> Runs {
  claim result == runs - runs_still_taken(waypoint, runs)

  allows_single = runs > 0 and not waypoint.is_airborne and not waypoint.spot.is_inside_circle()
  if allows_single { runs - 1 } else { runs }
}

spec fn runs_still_taken(waypoint: Waypoint, runs: Runs) -> Int {
  if waypoint.is_airborne or ground.is_within_30_yards(waypoint.spot) { 0 } else { min(runs, 1) }
}

spec fn squared_run(from: Spot, waypoint: Waypoint) -> Int {
  across = from.off - waypoint.spot.off
  along = from.forward - waypoint.spot.forward
  across * across + along * along
}

pub spec fn is_in_time(from: Spot, waypoint: Waypoint) -> Bool {
  squared_run(from, waypoint) <= waypoint.reach_squared
}

// Nobody is nearer, and nobody with a lower number is as near.
spec fn is_nearest(player: Player, setting: Field, waypoint: Waypoint) -> Bool {
  own = squared_run(setting.spots[player], waypoint)
  every other in 0..11 {
    theirs = squared_run(setting.spots[other], waypoint)
    if other < player { own < theirs } else { own <= theirs }
  }
}

spec fn beats_everyone(setting: Field, waypoints: [Waypoint]) -> Bool {
  every waypoint in waypoints {
    every player in 0..11 { not is_in_time(setting.spots[player], waypoint) }
  }
}

// A shot goes to the nearest player, at the first place where anyone can get to it in time. It only
// goes to nobody if nobody can. It's a catch if the ball hasn't bounced there.
spec fn is_fair(stop: Stop?, flight: Flight, setting: Field) -> Bool {
  made = stop else return beats_everyone(setting, flight.waypoints)
  waypoint = flight.waypoints.get(made.waypoint) else return false
  is_in_time(setting.spots[made.player], waypoint)
    and is_nearest(made.player, setting, waypoint)
    and beats_everyone(setting, flight.waypoints[..made.waypoint])
    and made.is_catch == waypoint.is_airborne
    and made.saved == flight.runs - runs_still_taken(waypoint, flight.runs)
}

// What a stop at one of a flight's waypoints saves.
pub spec fn saved_at(index: Int, flight: Flight) -> Int {
  waypoint = flight.waypoints.get(index) else return 0
  flight.runs - runs_still_taken(waypoint, flight.runs)
}

// What players on these spots save of one shot.
pub spec fn saved_on(flight: Flight, spots: [Spot]) -> Int {
  first = flight.waypoints.find_where(waypoint => any spot in spots { is_in_time(spot, waypoint) })
  if first is some(index) { saved_at(index, flight) } else { 0 }
}

// The total that the screen shows, and that a suggestion has to make as large as it can.
pub spec fn runs_saved(flights: [Flight], spots: [Spot]) -> Int {
  claim 0 <= result <= 6 * flights.size

  flights.sum(flight => saved_on(flight, spots))
}

// If several can reach the ball at once, the nearest takes it, and then the lowest number.
fn nearest_in_time(setting: Field, waypoint: Waypoint) -> Player? {
  nearest = setting.spots.find_min_by(spot => spot.squared_distance(waypoint.spot))
    else panic("a field has players")
  if reaches(setting.spots[nearest], waypoint) { nearest } else { none }
}

pub fn judge(flight: Flight, setting: Field) -> Stop? {
  claim is_fair(result, flight, setting)
  claim (result?.saved else 0) == saved_on(flight, setting.spots)

  for index, waypoint in flight.waypoints {
    player = nearest_in_time(setting, waypoint) else continue
    saved = runs_saved_at(waypoint, flight.runs)
    return Stop { player, waypoint: index, is_catch: waypoint.is_airborne, saved }
  }

  none
}

spec fn is_share_of(player: Player, share: Share, stops: [Stop?]) -> Bool {
  share.stops == stops.count(stop => stop?.player == player)
    and share.catches == stops.count(stop => stop?.player == player and stop?.is_catch == true)
    and share.saved
      == stops.sum(stop => if stop?.player == player { stop?.saved else 0 } else { 0 })
}

pub fn assess(flights: [Flight], setting: Field) -> Report {
  claim result.stops.size == flights.size
  claim every shot in 0..flights.size { is_fair(result.stops[shot], flights[shot], setting) }

  // Each player is credited with just their own stops, catches and runs.
  claim every player in 0..11 { is_share_of(player, result.shares[player], result.stops) }

  // No shot is counted twice.
  claim result.shares.sum(share => share.stops) + result.stops.count(stop => stop is none)
    == flights.size

  // Every run is either conceded, or saved by one player.
  claim result.shares.sum(share => share.saved) + result.conceded
    == flights.sum(flight => flight.runs)

  claim result.saved() == runs_saved(flights, setting.spots)

  var stops = List<Stop?>(), shares = [Share {}; 11], conceded: Size = 0
  for flight in flights {
    stop = judge(flight, setting)
    if stop is some(made) { shares[made.player] = shares[made.player].with_stop(made) }
    conceded += flight.runs - (stop?.saved else 0)
    stops.push(stop)
  }

  Report { stops, shares, conceded }
}

fn Share.with_stop(self, stop: Stop) -> Share {
  catches = if stop.is_catch { @catches + 1 } else { @catches }
  Share { stops: @stops + 1, catches, saved: @saved + stop.saved }
}

// Getting to a ball later never saves more.
pub proof fn later_saves_no_more(flight: Flight, earlier: Int, later: Int) {
  require 0 <= earlier <= later < flight.waypoints.size
  claim saved_at(later, flight) <= saved_at(earlier, flight)

  if earlier < later { later_saves_no_more(flight, earlier, later - 1) }
}

// So a shot saves whatever its best-placed player would save alone.
pub proof fn first_stop_is_best(flight: Flight, spots: [Spot]) {
  claim saved_on(flight, spots) >= 0
  claim every index in 0..flight.waypoints.size {
    every spot in spots {
      if is_in_time(spot, flight.waypoints[index]) {
        saved_at(index, flight) <= saved_on(flight, spots)
      }
    }
  }

  prove every later in 0..flight.waypoints.size {
    every earlier in 0..=later { saved_at(later, flight) <= saved_at(earlier, flight) }
  } by {
    // `saved_on` takes the first stop, which no later one beats.
    later_saves_no_more(flight, earlier, later)
  }
}
