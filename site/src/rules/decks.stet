// The picture of the garage fills from the ground up, since drivers take the lowest space they can.
import ./plan { capacity }

pub const deck_names: List<Text> = ["Ground", "Level 2", "Level 3", "Level 4", "Roof"]
pub const spaces_per_deck = 40

pub type Level = Int where 0 <= it < 5

pub fn parked_on(level: Level, inside: Int) -> Int {
  below = level * spaces_per_deck
  inside.clamp(below, below + spaces_per_deck) - below
}

pub proof fn the_decks_hold_every_parked_car(inside: Size) {
  claim parked_on(0, inside)
      + parked_on(1, inside)
      + parked_on(2, inside)
      + parked_on(3, inside)
      + parked_on(4, inside)
    == min(inside, capacity)
}
