// Why the figures for "All batters" are the sums of each batter's.
part of batting

// `alone` has the same shots as `pooled`, a batter at a time.
pub spec fn is_split(pooled: Batting, alone: [Batting]) -> Bool {
  pooled.scope.batter is none
    and alone.size == pooled.sheet.batters.size
    and every index in 0..alone.size {
      identical(alone[index].sheet, pooled.sheet)
        and alone[index].scope.batter == pooled.sheet.batters.key_at(index)
        and alone[index].scope.bowler_name == pooled.scope.bowler_name
    }
}

// Whatever is counted of each flight, "All batters" has the sum of each batter's.
pub proof fn adds_up(pooled: Batting, alone: [Batting], measure: fn(Flight) -> Int) {
  require is_split(pooled, alone)
  claim pooled.flights.sum(measure) == alone.sum(one => one.flights.sum(measure))

  sums_by_row(pooled, pooled, measure)
  prove every one in alone {
    one.flights.sum(measure) == pooled.rows.sum(row => if one.scope.batter == row.batter {
      measured(row, pooled, measure)
    } else {
      0
    })
  } by {
    batters_share(one, pooled, measure)
  }

  prove every row in pooled.rows {
    measured(row, pooled, measure) == alone.sum(one => if one.scope.batter == row.batter {
      measured(row, pooled, measure)
    } else {
      0
    })
  } by {
    counted_once(pooled, alone, row.batter, measured(row, pooled, measure), alone.size)
  }

  sum_by_rows_or_columns(
    pooled.rows,
    alone,
    (row, one) => if one.scope.batter == row.batter { measured(row, pooled, measure) } else { 0 },
    row => measured(row, pooled, measure),
    one => one.flights.sum(measure),
  )
}

// This looks the flight up, since a sum can't call code that may panic.
spec fn measured(row: Row, pooled: Batting, measure: fn(Flight) -> Int) -> Int {
  index = pooled.rows.find_where(other => identical(other, row)) else return 0
  measure(pooled.flights[index])
}

proof fn sums_by_row(one: Batting, pooled: Batting, measure: fn(Flight) -> Int) {
  require identical(one.sheet, pooled.sheet)
  require every row in one.rows {
    any other in pooled.rows { identical(other, row) }
  }

  claim one.flights.sum(measure) == one.rows.sum(row => measured(row, pooled, measure))
}

proof fn batters_share(one: Batting, pooled: Batting, measure: fn(Flight) -> Int) {
  require identical(one.sheet, pooled.sheet), one.scope.bowler_name == pooled.scope.bowler_name
  require pooled.scope.batter is none, one.scope.batter is not none
  claim one.flights.sum(measure) == pooled.rows.sum(row => if one.scope.batter == row.batter {
    measured(row, pooled, measure)
  } else {
    0
  })

  filter_twice(
    pooled.sheet.rows,
    row => is_by(pooled.scope.batter, row) and is_off(pooled.scope.bowler_name, row),
    row => one.scope.batter == row.batter,
    row => is_by(one.scope.batter, row) and is_off(one.scope.bowler_name, row),
  )

  prove identical(one.rows, pooled.rows.filter(row => one.scope.batter == row.batter))

  sums_by_row(one, pooled, measure)
}

proof fn counted_once(pooled: Batting, alone: [Batting], batter: NameKey, amount: Int, count: Int) {
  require is_split(pooled, alone), 0 <= count <= alone.size
  claim alone[..count].sum(one => if one.scope.batter == batter { amount } else { 0 })
    == if pooled.sheet.batters.position(batter) is some(index) and index < count {
      amount
    } else {
      0
    }

  if count > 0 { counted_once(pooled, alone, batter, amount, count - 1) }
}

proof fn filter_twice(
  rows: [Row],
  first: fn(Row) -> Bool,
  second: fn(Row) -> Bool,
  both: fn(Row) -> Bool,
) {
  require every row in rows { both(row) == (first(row) and second(row)) }
  claim identical(rows.filter(first).filter(second), rows.filter(both))

  if rows.size > 0 {
    earlier = rows[..rows.size - 1]
    filter_twice(earlier, first, second, both)
  }
}
