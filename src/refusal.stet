// The ways in which the game's rules refuse what a player asks for.

pub table Refusal   | reason: Literal {
  already_drilled   | "that plot already has a borehole"
  too_late_to_drill | "the result wouldn't come back before the rains"
  week_is_over      | "that week has already been played"
  week_not_reached  | "an earlier week has to be played first"
}
