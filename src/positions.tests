fn names(setting: Field) -> List<Text> { List.filled_by(11, player => of_player(setting, player)) }

test "the standard field has its usual names" {
  expect names(Field.standard()) == [
    "first slip", "third man", "point", "cover", "mid-off", "mid-on", "midwicket", "square leg",
    "fine leg", "wicketkeeper", "bowler",
  ]
}

test "a name depends on how deep the fielder is" {
  expect of_spot(Spot { off: -4, forward: 0 }) == "short leg"
  expect of_spot(Spot { off: -27, forward: 0 }) == "square leg"
  expect of_spot(Spot { off: -28, forward: 0 }) == "deep square leg"
  expect of_spot(Spot { off: 3, forward: 6 }) == "silly mid-off"
  expect of_spot(Spot { off: 12, forward: 64 }) == "long-off"
  expect of_spot(Spot { off: 0, forward: -50 }) == "long stop"
}

test "slips are numbered from the wicketkeeper" {
  setting = Field.standard().moved(2, Spot { off: 2, forward: -14 }) else panic("it's free")
  expect names(setting)[..3] == ["second slip", "third man", "first slip"]
}

test "every spot has a name" (spot: Spot) { expect not of_spot(spot).is_empty() }
