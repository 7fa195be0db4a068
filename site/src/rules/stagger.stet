// Puts hand counts that are close together in different rows, so that none covers another.
import ./plan { CountTime }

// Each count's row, from 0. From the earliest on, each takes the first row that has room for it.
pub fn rows(counts: [CountTime], least_minutes_apart: Int) -> Map<CountTime, Int> {
  claim every time in counts { result.has(time) }
  claim every time, row in result {
    every other, other_row in result {
      if time != other and row == other_row { (time - other).abs() >= least_minutes_apart }
    }
  }

  var placed = Map<CountTime, Int>()
  for time in counts.sorted() {
    var row = 0
    while placed.any((other, taken) => taken == row and time - other < least_minutes_apart) {
      row += 1
    }

    placed[time] = row
  }

  placed
}

test "a count leaves the first row only if it's too close to one that's there" {
  found = rows([150, 30, 120, 60], 90)
  expect [found[30], found[60], found[120], found[150]] == [0, 1, 0, 1]
}
