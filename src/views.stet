// The parts of replies that several routes share. Stored types aren't sent as they are, so that a
// field that's added to one doesn't reach players by accident.
import json { Json }
import ./ground { Core, Grade, Hundredths, Percent }
import ./material { Material }
import ./outcome { Land, Money, Outcome }
import ./place { Place }

pub data LevelGrade { level: Int, alumina: Percent, silica: Percent }

pub spec fn shows(levels: [LevelGrade], core: Core) -> Bool {
  levels.size == core.size and every at, shown in levels {
    shown.level == at + 1 and shown.alumina == core[at].alumina and shown.silica == core[at].silica
  }
}

pub fn by_level(core: Core) -> List<LevelGrade> {
  claim shows(result, core)

  List.filled_by(core.size, at => LevelGrade {
    level: at + 1,
    alumina: core[at].alumina,
    silica: core[at].silica,
  })
}

pub data Holding { place: Place, tons: Int, grade: Grade? }

pub fn holding(place: Place, held: Material) -> Holding {
  Holding { place, tons: held.tons, grade: held.grade() }
}

pub data LandView { open_plots: Int, restored_plots: Int, restored_hectares: Hundredths }

const hectares_per_plot: Hundredths = 0.25

pub spec fn LandView.shows(self, land: Land) -> Bool {
  @open_plots == land.open_plots
    and @restored_plots == land.restored_plots
    and @restored_hectares.units == 25 * land.restored_plots
}

pub fn land_view(land: Land) -> LandView {
  claim result.shows(land)

  LandView {
    open_plots: land.open_plots,
    restored_plots: land.restored_plots,
    restored_hectares: hectares_per_plot * land.restored_plots,
  }
}

pub data SailingView { ship: Int, tons: Int, grade: Grade?, is_on_grade: Bool }

pub data OutcomeView {
  earned: Int,
  money: Money,
  sailing: SailingView?,
  stockpiles: List<Holding>,
  land: LandView,
}

pub OutcomeView is Json { writes_null = true }

// The cargo and the verdict that a player sees are the ones that the money came from.
pub spec fn OutcomeView.shows(self, worked: Outcome) -> Bool {
  @money == worked.money
    and @land.shows(worked.land)
    and @sailing?.ship == worked.sailing.map(sailing => Int(sailing.ship))
    and @sailing?.tons == worked.sailing?.cargo.tons
    and @sailing?.grade == worked.sailing?.cargo.grade()
    and @sailing?.is_on_grade == worked.sailing?.is_on_grade
}

pub fn outcome_view(worked: Outcome) -> OutcomeView {
  claim result.shows(worked)

  OutcomeView {
    earned: worked.money.total(),
    money: worked.money,
    sailing: worked.sailing.map(sailing => SailingView {
      ship: sailing.ship,
      tons: sailing.cargo.tons,
      grade: sailing.cargo.grade(),
      is_on_grade: sailing.is_on_grade,
    }),
    stockpiles: List.filled_by(
      worked.stockpiles.size,
      at => holding(:stockpile(at + 1), worked.stockpiles[at]),
    ),
    land: land_view(worked.land),
  }
}
