// Whether the street sign is telling drivers the truth, and how to say so.
import ./figures { Figures }
import ./plan { Threshold, capacity }

pub type Truth = rightly_open | rightly_full | wrongly_open | wrongly_full

pub fn truth(figures: Figures, closes_at: Threshold) -> Truth {
  claim (result is :rightly_full | :wrongly_full) == (figures.counter >= closes_at)
  claim (result is :rightly_full | :wrongly_open) == (figures.inside >= capacity)

  judge(figures.spaces_on_sign(closes_at) == 0, figures.free_spaces() == 0)
}

table judge(says_full: Bool, is_full: Bool) -> Truth {
  false | false => :rightly_open
  true  | true  => :rightly_full
  false | true  => :wrongly_open
  true  | false => :wrongly_full
}

pub fn explain(figures: Figures, closes_at: Threshold) -> Text {
  offered = figures.spaces_on_sign(closes_at)
  offer = "The sign offers {offered.with_noun("space", "spaces")}"
  free = figures.free_spaces()
  match truth(figures, closes_at) {
    :rightly_open if offered == free => "{offer}, which is right."
    :rightly_open => "{offer}, and {free.with_noun("is", "are")} really free."
    :rightly_full => "The sign says FULL, and the garage is full."
    :wrongly_open => "{offer}, but there are none."
    :wrongly_full => "The sign says FULL, but {free.with_noun("space is", "spaces are")} free."
  }
}
