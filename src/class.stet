// A trainer's class: its plateau, and a seat for each trainee.
import server/store
import ./figures { Figures }
import ./plateau { Plateau }
import ./refusal { Refusal }

pub type Name = Text where 1 <= it.char_count() <= 40, "must have 1 to 40 characters"

// Who used a seat's code, and the game that it started. This stays once their account is gone.
pub data Taker { player: Text, game: Text }

// What's left of a seat's game once its taker's account is deleted.
pub data Withdrawal { figures: Figures, is_after_closing: Bool }
pub Withdrawal is store.Row { figures as "score" }  // That's its name in saved classes.

// A seat that was withdrawn before figures were kept has no `withdrawal`.
pub data Seat { name: Name, code: Text, taker: Taker?, withdrawal: Withdrawal? = none }

pub fn Seat.is_taken_by(self, person: Str) -> Bool {
  @taker is some(taker) and taker.player == person
}

pub type Class {
  pub readonly trainer: Text,
  pub readonly started: Moment,
  pub readonly name: Name,
  pub readonly plateau: Plateau,
  pub readonly seats: List<Seat>,  // in the trainer's order
  pub readonly is_closed: Bool,
}
  // The trainer has no seat, and nobody has two.
  // allow(slow-guard): a class has at most 40 seats
  claim every at, seat in @seats {
    if seat.taker is some(taker) {
      taker.player != @trainer
        and every other in 0..at { not @seats[other].is_taken_by(taker.player) }
    }
  }

  claim every method { @continues(old self) }

pub Class is store.Row

// Each trainee is a name and a code.
pub fn Class.new(
  trainer: Str,
  now: Moment,
  take name: Name,
  take plateau: Plateau,
  trainees: [(Name, Text)],
) -> Class {
  claim every seat in result.seats { seat.taker is none }

  seats = trainees.map(((trainee, code)) => Seat { name: trainee, code, taker: none })
  Class { trainer, started: now, name, plateau, seats, is_closed: false }
}

fn Class.has_trainee(self, person: Str) -> Bool { @seats.any(seat => seat.is_taken_by(person)) }

pub fn Class.has_member(self, person: Str) -> Bool {
  claim result
    == (person == @trainer
      or any seat in @seats { seat.taker is some(taker) and taker.player == person })

  @trainer == person or @has_trainee(person)
}

pub fn Class.take_seat(edit self, at: Int, take taker: Taker) {
  require 0 <= at < @seats.size
  claim succeeds
    == (not (old @is_closed)
      and (old @seats)[at].taker is none
      and not (old self).has_member(taker.player))
  claim identical(self, Class { ..old self, seats: @seats }) and @seats.size == (old @seats).size
  claim every other, seat in @seats {
    seat.taker == if succeeds and other == at { some(taker) } else { (old @seats)[other].taker }
  }

  if @is_closed { fail Refusal.class_closed }
  if @trainer == taker.player { fail Refusal.own_class }
  if @seats[at].taker is not none { fail Refusal.seat_taken }
  if @has_trainee(taker.player) { fail Refusal.already_seated }
  @seats[at].taker = taker
}

pub fn Class.close(edit self) { @is_closed = true }

// `figures` are those of the seat's game, which is about to be deleted.
pub fn Class.withdraw(edit self, at: Int, figures: Figures) {
  require 0 <= at < @seats.size and @seats[at].withdrawal is none

  @seats[at].withdrawal = Withdrawal { figures, is_after_closing: @is_closed }
}

// Whether this is the same class, on the same plateau, with every code that was used and all the
// figures that were kept. Once it's closed, it stays as it is, except that a seat may be withdrawn.
pub fn Class.continues(self, earlier: Class) -> Bool {
  @trainer == earlier.trainer
    and @plateau == earlier.plateau
    and (not earlier.is_closed or @is_closed)
    and @seats.size == earlier.seats.size
    and every at, seat in @seats {
      was = earlier.seats[at]
      seat.code == was.code
        and (was.taker is none or seat.taker == was.taker)
        and (was.withdrawal is none or seat.withdrawal == was.withdrawal)
        and (not earlier.is_closed or seat == Seat { ..was, withdrawal: seat.withdrawal })
    }
}
