// A setting that the browser keeps, and whose saved text may turn out to be unreadable.
import json { Json }
import storage

// What's shown in place of saved text that can't be read. An open tab keeps the value that it had.
pub type StandIn = starting | last_good | unsaved

// The caller makes the slot, from the same key and starting value. Stet can only check that old
// settings still open if the call of `storage.slot` has a constant for its key.
pub helper saved_setting<T: Json + Copy + Owned + Equal>(
  slot: storage.slot<T>,
  key: Str,
  starting: T,
) {
  pub live value = slot.value
  pub live is_unreadable = slot.is_unreadable
  pub live is_untouched = @value == starting and not @is_unreadable
  pub live stand_in = stand_in_for(@is_unreadable, @value == starting, slot.has_failed)

  pub fn read_again() { slot.read_again() }

  // Edits the newest saved value. Any edit that makes a difference is saved, even over unreadable
  // text. One that makes none, such as a click on a pin, leaves that text and its notice alone.
  pub fn change<R: Owned, E>(make_change: pure fn(edit T) -> R fails E) -> R fails E {
    slot.change(make_change)
  }

  // Saves her choice, even if it's what was already standing in for unreadable text.
  pub fn set(chosen: T) {
    slot.set(chosen)
    save_stand_in()
  }

  // A slot doesn't save the value that it already has. If this fails too, the notice stays.
  pub fn save_stand_in() {
    if @is_unreadable { _ = Storage.set(:local, key, json.encode(@value)) }
  }
}

table stand_in_for(is_unreadable: Bool, is_starting: Bool, has_failed_to_save: Bool) -> StandIn? {
  false | _     | _     => none
  true  | true  | _     => :starting
  true  | false | false => :last_good
  true  | false | true  => :unsaved
}
