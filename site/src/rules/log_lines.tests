import ./day { Visit }

fn said(event: Event) -> Text { describe(Entry { minute: 0, event, counter: 7, inside: 7 }) }

expect said(:entered(0, :tailgated, false)) == "Entered with nowhere to park, uncounted: tailgating"
expect said(:left(0, :barrier_raised, false)) == "Left, uncounted: barrier up"
expect said(:left(0, none, true)) == "Gave up and left"
expect said(:turned_away(0, 0)) == "Turned away from a full garage"
expect said(:turned_away(0, 1)) == "Turned away with 1 space free"
expect said(:hand_count(7)) == "Hand count agreed with the counter"
expect said(:left(0, :counter_at_zero, false)) == "Left, uncounted: counter at zero"

const every_kind: List<Event> = [
  :entered(0, none, true),
  :entered(1, :tailgated, true),
  :entered(2, none, false),
  :left(0, none, false),
  :left(1, :barrier_raised, false),
  :turned_away(3, 0),
  :turned_away(4, 1),
  :barrier(:entry, true),
  :hand_count(9),
]

fn oldest_first(topic: Topic) -> List<Line> {
  day = Day(["A", "B", "C", "D", "E"].map(plate => Visit { plate, arrives: 0 }))
  entries = every_kind.map(event => Entry { minute: 0, event, counter: 7, inside: 7 })
  lines(day, entries, topic).reversed()
}

test "each topic has just its own kinds of event" {
  expect oldest_first(:missed).map(line => line.number) == [1, 4]
  expect oldest_first(:misled).map(line => line.number) == [2, 6]
  expect oldest_first(:attendant).map(line => line.number) == [7, 8]
}

test "each line has its own car's plate, and the tone of what went wrong" {
  shown = oldest_first(:everything)
  expect shown.map(line => line.plate) == ["A", "B", "C", "A", "B", "D", "E", "", ""]
  expect shown.map(line => line.tone)
    == [:routine, :low, :low, :routine, :high, :routine, :high, :barrier, :count]
}
