// One trainee's dry season on the plateau.

import server/store

pub type Game { pub readonly started: Moment }
pub Game is store.Row

pub fn Game.new(now: Moment) -> Game { Game { started: now } }
