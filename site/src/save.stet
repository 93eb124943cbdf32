// The format of a save.
import json { Json }
import ./rules/game { Game }
import ./rules/plan { Plan }

// Only the seed and the adopted plans are saved. The rest is played again from them, so a save
// that's been tampered with still can't break a rule.
pub data Saved { seed: u32, plans: List<Plan> = [] }
pub Saved is Json

// Everyone's first game has the same rains, which begin kindly.
pub const first_rains: u32 = 3

pub fn Saved.new(game: Game) -> Saved { Saved { seed: game.seed, plans: game.plans() } }
