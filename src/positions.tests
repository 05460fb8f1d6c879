import ./testing/fields { placed }

fn names(setting: Field) -> List<Text> { List.filled_by(11, player => of_player(setting, player)) }

test "the standard field has its usual names" {
  expect names(Field.standard()) == [
    "first slip", "third man", "point", "cover", "mid-off", "mid-on", "midwicket", "square leg",
    "fine leg", "wicketkeeper", "bowler",
  ]
}

test "a name depends on how deep the fielder is" {
  expect of_spot(Spot { off: -4, forward: 0 }) == "short leg"
  expect of_spot(Spot { off: -27, forward: 0 }) == "square leg"
  expect of_spot(Spot { off: -28, forward: 0 }) == "deep square leg"
  expect of_spot(Spot { off: 3, forward: 6 }) == "silly mid-off"
  expect of_spot(Spot { off: 12, forward: 64 }) == "long-off"
  expect of_spot(Spot { off: 0, forward: -50 }) == "long stop"
}

test "slips are numbered from the wicketkeeper" {
  setting = placed(2, 2, -14)
  expect names(setting)[..3] == ["second slip", "third man", "first slip"]
}

test "every spot has a name" (spot: Spot) { expect not of_spot(spot).is_empty() }

test "a full cordon is numbered outwards, whoever stands where" {
  var setting = Field.standard()
  for player in 0..9 {
    setting = setting.moved(player, Spot { off: 8 - player, forward: -15 }) else panic("it's free")
  }

  expect names(setting)[..9].reversed() == [
    "first slip", "second slip", "third slip", "fourth slip", "fifth slip", "sixth slip",
    "seventh slip", "eighth slip", "ninth slip",
  ]
}

test "of two slips who are equally wide, the deeper is first" {
  setting = placed(2, 4, -15)
  expect names(setting)[..3] == ["second slip", "third man", "first slip"]
}

test "a player is only numbered among the slips" {
  leg_slip = placed(2, -2, -10)
  expect names(leg_slip)[..3] == ["first slip", "third man", "leg slip"]
}

const silly = 0
const short = 1
const ring = 2
const deep = 3

// A name, the degrees from straight that it lies between, and its nearest and farthest depths.
type Area = (Text, Int, Int, Int, Int)

const off_side_chart: List<Area> = [
  ("silly mid-off", 0, 49, silly, silly),
  ("silly point", 50, 119, silly, silly),
  ("short mid-off", 0, 24, short, short),
  ("short extra cover", 25, 49, short, short),
  ("short cover", 50, 84, short, short),
  ("gully", 120, 144, silly, short),
  ("slip", 145, 180, silly, short),
  ("mid-off", 0, 24, ring, ring),
  ("extra cover", 25, 49, ring, ring),
  ("cover", 50, 69, ring, ring),
  ("cover point", 70, 84, ring, ring),
  ("point", 85, 99, short, ring),
  ("backward point", 100, 119, short, ring),
  ("short third man", 120, 144, ring, ring),
  ("fly slip", 145, 180, ring, ring),
  ("long-off", 0, 24, deep, deep),
  ("deep extra cover", 25, 49, deep, deep),
  ("deep cover", 50, 69, deep, deep),
  ("deep cover point", 70, 84, deep, deep),
  ("deep point", 85, 99, deep, deep),
  ("deep backward point", 100, 119, deep, deep),
  ("third man", 120, 144, deep, deep),
  ("fine third man", 145, 169, deep, deep),
  ("long stop", 170, 180, deep, deep),
]

const leg_side_chart: List<Area> = [
  ("silly mid-on", 0, 49, silly, silly),
  ("short leg", 50, 99, silly, silly),
  ("backward short leg", 100, 124, silly, silly),
  ("short mid-on", 0, 24, short, short),
  ("short midwicket", 25, 74, short, short),
  ("leg gully", 125, 144, silly, short),
  ("leg slip", 145, 180, silly, short),
  ("mid-on", 0, 24, ring, ring),
  ("wide mid-on", 25, 49, ring, ring),
  ("midwicket", 50, 74, ring, ring),
  ("square leg", 75, 99, short, ring),
  ("backward square leg", 100, 124, short, ring),
  ("short fine leg", 125, 180, ring, ring),
  ("long-on", 0, 24, deep, deep),
  ("cow corner", 25, 49, deep, deep),
  ("deep midwicket", 50, 74, deep, deep),
  ("deep square leg", 75, 99, deep, deep),
  ("deep backward square", 100, 124, deep, deep),
  ("long leg", 125, 144, deep, deep),
  ("fine leg", 145, 169, deep, deep),
  ("long stop", 170, 180, deep, deep),
]

fn names_on_chart(spot: Spot) -> List<Text> {
  metres = F64(spot.off * spot.off + spot.forward * spot.forward).sqrt()
  degrees = if metres == 0.0 { 0.0 } else { (F64(spot.forward) / metres).acos().to_degrees() }
  depth = if spot.is_inside_circle() { [8.0, 18.0].count(edge => metres > edge) } else { deep }
  chart = if spot.off < 0 { leg_side_chart } else { off_side_chart }
  chart.filter_map(((name, from, to, nearest, farthest)) => {
    is_within = F64(from) <= degrees.round() <= F64(to) and nearest <= depth <= farthest
    if is_within { name } else { none }
  })
}

test "every spot on the ground has the one name that the chart gives it" {
  expect ground.all_spots().first_where(spot => names_on_chart(spot) != [of_spot(spot)]) is none
}

// This doesn't look at the chart. A captain who is told "long-on" has to know where to point.
test "no name is given to two separate parts of the ground" {
  var unvisited = Map.of(ground.all_spots(), spot => (spot, of_spot(spot))), seen = Set<Text>()
  for start in ground.all_spots() {
    name = unvisited.swap_remove(start) else continue
    expect not seen.has(name)
    seen.add(name)

    var edge: List<Spot> = [start]
    while edge.pop() is some(spot) {
      for step in 0..9 {
        next = Spot { off: spot.off + step % 3 - 1, forward: spot.forward + step / 3 - 1 }
        if unvisited.get(next) != name { continue }
        unvisited.swap_remove(next)
        edge.push(next)
      }
    }
  }
}
