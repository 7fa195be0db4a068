fn said(event: Event) -> Text { describe(Entry { minute: 0, event, counter: 7, inside: 7 }) }

expect said(:entered(0, :tailgated, false)) == "Entered with nowhere to park, uncounted: tailgating"
expect said(:left(0, :barrier_raised, false)) == "Left, uncounted: barrier up"
expect said(:left(0, none, true)) == "Gave up and left"
expect said(:turned_away(0, 0)) == "Turned away from a full garage"
expect said(:turned_away(0, 1)) == "Turned away with 1 space free"
expect said(:hand_count(7)) == "Hand count agreed with the counter"
