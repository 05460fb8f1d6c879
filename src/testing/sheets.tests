// Shots and sheets for the other modules' tests.
import ../flight { Flight }
import ../ground { Hand }
import ../names { NameKey }
import ../shots { Batter, Row, Sheet, Shot }

pub fn hit(direction: F64, distance: F64, height: F64) -> Flight {
  Flight.of(Shot { direction, distance, height })
}

pub fn one_batter(played: [Shot], hand: Hand = :right) -> Sheet {
  var batters = Map<NameKey, Batter>()
  batters[shots.unnamed] = Batter { name: "", hand }
  rows = List.filled_by(played.size, index => {
    Row { number: index + 1, shot: played[index], batter: shots.unnamed, bowler_key: none }
  })

  Sheet { batters, rows, names_batters: false, names_bowlers: false }
}

// A cut to point, two drives through extra cover and a six.
pub fn four_shots() -> Sheet {
  one_batter([
    Shot { direction: 90.0, distance: 80.0, height: 0.0 },
    Shot { direction: 38.0, distance: 90.0, height: 0.0 },
    Shot { direction: 39.0, distance: 90.0, height: 0.0 },
    Shot { direction: 300.0, distance: 90.0, height: 20.0 },
  ])
}

pub const singh_csv = "batter,hand,bowler,direction,distance,height\nSingh,left,Patel,250,70,0\n"

pub const side_csv = """
  batter,hand,bowler,direction,distance,height
  Okafor,right,Patel,48,80,0
  Singh,left,Patel,312,80,0
  okafor,,Jones,90,40,0
  Singh,L,jones,50,75,12
  Okafor,R,patel,305,52,9
  Singh,,,250,70,0
  Reid,,Jones,20,45,0

  """

pub fn side() -> Sheet {
  shots.parse(side_csv) catch e { panic("{e}") }
}
