// The log records what really happened at the gates, whether or not the counter noticed.
import ./barriers { Gate }
import ./clock { Minute }
import ./day { Car }

// Why the counter didn't move for a car.
pub type Miss = tailgated | barrier_raised | counter_at_zero

pub type Event =
  | entered(car: Car, miss: Miss?, has_space: Bool)
  | left(car: Car, miss: Miss?, gave_up: Bool)
  | turned_away(car: Car, free_spaces: Int)
  | barrier(gate: Gate, is_raised: Bool)
  | hand_count(counter_before: Int)

// `counter` and `inside` are as they stood just after the event.
pub data Entry { minute: Minute, event: Event, counter: Int, inside: Int }

pub fn Event.car(self) -> Car? {
  match self {
    :entered(car, _, _) | :left(car, _, _) | :turned_away(car, _) => car
    :barrier(_, _) | :hand_count(_) => none
  }
}

pub fn Event.is_wrong_refusal(self) -> Bool { self is :turned_away(_, free) and free > 0 }
pub fn Event.is_wrong_admission(self) -> Bool { self is :entered(_, _, false) }
