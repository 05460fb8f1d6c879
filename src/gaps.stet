// The gaps in a field: the wedges of the ground where the most runs go to shots that nobody
// reaches.
import ./fielding { Stop }
import ./flight { Flight }
import ./ground { Spot }

pub const most_gaps = 3
const gap_degrees = 20

pub data Gap {
  // The positions of its shots in the batter's list.
  shots: List<Size>,
  runs: Int,
  // Where the middle shot of the wedge ends.
  spot: Spot,
}

// Returns the costliest first. No shot is in two gaps.
pub fn costliest(flights: [Flight], stops: [Stop?]) -> List<Gap> {
  require stops.size == flights.size

  var by_degree = List.filled(360, List<Size>())
  for shot, flight in flights {
    // A shot that's out of reach all the way, as most sixes are, isn't the fault of the field.
    if stops[shot] is none and flight.runs > 0 and not flight.waypoints.is_empty() {
      by_degree[flight.degrees].push(shot)
    }
  }

  var gaps = List<Gap>()
  for _ in 0..most_gaps {
    gaps.push(take_costliest(edit by_degree, flights) else break)
  }

  gaps
}

fn take_costliest(edit by_degree: List<List<Size>>, flights: [Flight]) -> Gap? {
  runs_by_degree = by_degree.map(shots => shots.sum(shot => flights[shot].runs))
  runs_by_wedge = List.filled_by(360, first => wedge(first).sum(degree => runs_by_degree[degree]))
  first = try runs_by_wedge.find_max_by(runs => runs)

  var shots = List<Size>()
  for degree in wedge(first) { shots.append(replace(edit by_degree[degree], [])) }
  middle = try shots.get(shots.size / 2)
  Gap { shots, runs: runs_by_wedge[first], spot: flights[middle].end }
}

fn wedge(first: Int) -> List<Int> { List.filled_by(gap_degrees, step => (first + step) % 360) }
