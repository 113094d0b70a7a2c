// The ways in which the game's rules refuse what a player asks for, and the error that each gets.
import error
import ./calendar { Week }

pub table Refusal    | reason: Literal {
  already_drilled    | "that plot already has a borehole"
  too_late_to_drill  | "the result wouldn't come back before the rains"
  too_late_to_cancel | "that borehole has already been drilled"
  week_is_over       | "that week has already been played"
  week_not_reached   | "an earlier week has to be played first"
  already_dug        | "that block has already been dug"
  block_is_buried    | "something is still on top of that block"
  no_such_route      | "nothing can be moved between those two places"
  not_enough_there   | "there aren't that many tons there"
  ship_not_at_berth  | "that ship isn't at the berth that week"
  ship_is_full       | "the ship hasn't room for that many tons"
  pit_is_full        | "the pit hasn't room for that many tons"
  no_saved_topsoil   | "that plot's topsoil isn't saved"
  not_backfilled     | "the pit needs more backfill first"
  already_restored   | "that plot has already been replanted"
  trucks_are_busy    | "the trucks can't move that many tons in one week"
  class_closed       | "that class has been closed"
  class_open         | "the class has to be closed first"
  own_class          | "a trainer can't take a seat in their own class"
  seat_taken         | "that code has already been used"
  already_seated     | "you already have a seat in that class"
  in_a_class         | "a class's game can't be deleted"
}

pub fn Refusal.conflict(self) -> error.Error { error.conflict("{@reason}", code: "{self}") }

// A week's orders are numbered from 1.
pub data BadOrder { week: Week, number: Int, refusal: Refusal }

pub data NoBorehole {}

// Makes a change to a game. If it's refused, this fails with 409, or with 404 for a borehole that
// isn't there.
pub fn as_error<T>(change: fn() -> T fails Refusal | BadOrder | NoBorehole) -> T {
  change() catch failure {
    fail match failure {
      Refusal(refusal) => refusal.conflict()
      BadOrder(bad) => error.conflict(
        "week {bad.week}, order {bad.number}: {bad.refusal.reason}",
        code: "{bad.refusal}",
      )
      NoBorehole(_) => error.not_found()
    }
  }
}
