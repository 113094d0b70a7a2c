// What the blocks are made of. A Ground may be the real one, or only someone's estimate of it.
import json { Json }
import server/store
import ./grid { Block, Plot, plot_count, rock_levels }

pub type Hundredths = Decimal(2)
pub type Percent = Hundredths where 0 <= it <= 100

// A refinery wants much alumina and little silica.
pub data Grade is Json { alumina: Percent, silica: Percent }

// Rock that's this good is worth blending. The map counts it, and a plateau needs enough of it.
pub const ore_cutoff = Grade { alumina: 42, silica: 5 }

pub fn Grade.is_ore(self) -> Bool {
  @alumina >= ore_cutoff.alumina and @silica <= ore_cutoff.silica
}

pub const topsoil_grade = Grade { alumina: 15, silica: 40 }

// The grades of one plot's rock, from level 1 down.
pub type Core = [Grade; rock_levels]

pub type CoreIndex = Int where 0 <= it < rock_levels

pub fn new_core(grade_at: fn(CoreIndex) -> Grade) -> Core {
  var core = [Grade { alumina: 0, silica: 0 }; rock_levels]
  for at in 0..rock_levels { core[at] = grade_at(at) }
  core
}

pub type Ground { cores: List<Core> } where cores.size == plot_count
pub Ground is store.Row

pub fn Ground.new(core_at: fn(Plot) -> Core) -> Ground {
  Ground { cores: List.filled_by(plot_count, index => core_at(Plot { index })) }
}

// Stands in for the real ground where only tons matter.
pub const unknown = Ground(_ => [Grade { alumina: 0, silica: 0 }; rock_levels])

pub fn Ground.core(self, plot: Plot) -> Core { @cores[plot.index] }

pub fn Ground.grade(self, block: Block) -> Grade {
  if block.level == 0 { topsoil_grade } else { @core(block.plot)[block.level - 1] }
}
