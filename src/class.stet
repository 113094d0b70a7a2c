// A trainer's class: its plateau, and a seat for each trainee.
import server/store
import ./plateau { Plateau }

pub type Name = Text where 1 <= it.char_count() <= 40, "must have 1 to 40 characters"

pub data Seat { name: Name, code: Text }

pub type Class {
  pub readonly trainer: Text,
  pub readonly started: Moment,
  pub readonly name: Name,
  pub readonly plateau: Plateau,
  pub readonly seats: List<Seat>,  // in the trainer's order
  pub readonly is_closed: Bool,
}

pub Class is store.Row

pub fn Class.new(
  trainer: Str,
  now: Moment,
  take name: Name,
  take plateau: Plateau,
  take seats: List<Seat>,
) -> Class {
  Class { trainer, started: now, name, plateau, seats, is_closed: false }
}

pub fn Class.has_member(self, person: Str) -> Bool { @trainer == person }
