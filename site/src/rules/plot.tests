test "each gap has height only where the counter is wrong in its direction" {
  moments =
    [(5, 5), (9, 6), (4, 7)].map(((counter, inside)) => Figures { opening: 5, inside, counter })
  expect counted_line(moments) == "0,5 1,9 2,4"
  expect inside_line(moments) == "0,5 1,6 2,7"
  expect high_gap(moments) == "0,5 1,9 2,7 2,7 1,6 0,5"
  expect low_gap(moments) == "0,5 1,6 2,4 2,7 1,6 0,5"
}

expect minute_under(22.0, 480.0) == 44
expect minute_under(22.0, 480.0, step: 30) == 30 and minute_under(23.0, 480.0, step: 30) == 60
