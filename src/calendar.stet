// A game's own time. Days and weeks are counted from 1, and the rains follow the last week.

pub const season_weeks = 12
pub const days_per_week = 7
pub const season_days = season_weeks * days_per_week

pub type Week = Int where 1 <= it <= season_weeks
pub type Day = Int where 1 <= it <= season_days

pub fn week_of(day: Day) -> Week { day.ceil_div(days_per_week) }

expect [1, 7, 8, 84].map(day => week_of(day)) == [1, 1, 2, 12]
