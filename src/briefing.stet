// The route that tells anyone the numbers that the game is played by.
import json { Json }
import server/http { Anyone }
import server/verbs { Verbs }
import ./calendar
import ./grid
import ./mine
import ./outcome { Prices }
import ./place
import ./ships { Ship }
import ./survey
import ./work

pub fn add_routes(edit router: http.Router<Text>) { router.read("GET /briefing", show_briefing) }

data Briefing is Json {
  weeks: Int = calendar.season_weeks,
  columns: Int = grid.columns,
  rows: Int = grid.rows,
  rock_levels: Int = grid.rock_levels,
  topsoil_tons: Int = grid.topsoil_tons,
  rock_tons: Int = grid.rock_tons,
  lab_days: Int = survey.lab_days,
  stockpiles: Int = place.stockpile_count,
  truck_tons_per_week: Int = work.truck_tons_per_week,
  backfill_percent: Int = mine.backfill_percent,
  prices: Prices = outcome.prices,
  shortfall_fine_per_ton: Int = ships.shortfall_fine_per_ton,
  ships: List<Ship>,
}

fn show_briefing(_: Anyone) -> Briefing { Briefing { ships: copy ships.timetable[..] } }
