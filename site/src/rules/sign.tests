fn said(counter: Int, inside: Int, closes_at: Threshold = 200) -> Text {
  explain(Figures { opening: inside, inside, counter }, closes_at)
}

expect said(150, 150) == "The sign offers 50 spaces, which is right."
expect said(199, 150) == "The sign offers 1 space, and 50 are really free."
expect said(200, 200) == "The sign says FULL, and the garage is full."
expect said(190, 200) == "The sign offers 10 spaces, but there are none."
expect said(200, 199) == "The sign says FULL, but 1 space is free."
expect said(195, 195, closes_at: 190) == "The sign says FULL, but 5 spaces are free."
