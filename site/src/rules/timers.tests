import ./clock { Minute }

fn spells_at(gate: Gate, times: [(Minute, Minute)]) -> List<RaisedBarrier> {
  times.map(((from, until)) => RaisedBarrier { gate, from, until })
}

fn timed(times: [(Minute, Minute)]) -> List<(Minute, Minute)> {
  cut_short(spells_at(:exit, times)).map(spell => (spell.from, spell.until))
}

test "a spell of ten minutes or less is unchanged, and a longer one ends after ten" {
  expect timed([]).is_empty()
  expect timed([(5, 6), (20, 29), (40, 50), (60, 71)]) == [(5, 6), (20, 29), (40, 50), (60, 70)]
  expect timed([(0, 960)]) == [(0, 10)]
  expect timed([(955, 960)]) == [(955, 960)]
}

test "spells that overlap, touch, nest or repeat share one timer, in any order" {
  times: List<(Minute, Minute)> = each(
    [(30, 60), (50, 90)],
    [(60, 90), (30, 60)],
    [(38, 44), (30, 34), (34, 38)],
    [(50, 55), (30, 90)],
    [(30, 90), (30, 90)],
  )
  expect timed(times) == [(30, 40)]
}

test "a minute between two spells gives the second a timer of its own" {
  expect timed([(61, 90), (30, 60)]) == [(30, 40), (61, 71)]
}

test "each gate has its own timer" {
  expect cut_short(spells_at(:exit, [(30, 60)]) + spells_at(:entry, [(35, 70)]))
    == spells_at(:exit, [(30, 40)]) + spells_at(:entry, [(35, 45)])
}
