// The game that's being played. It follows from the save's text, which only moves.stet changes.
import ./browser_save
import ./damage { open }
import ./rules/game { unchanged_game }
import ./rules/village { Village }

pub live (played, damage) = open(browser_save.text_in_play)
pub live now = @played.now

// The village year by year, and what it would have been with the same rains and no changes.
live seed = @played.seed  // So that the sixty years below are played again only for new rains.
pub live unchanged = unchanged_game(@seed)
pub live history = @played.history()
pub live unchanged_history: List<Village> = @unchanged.history()[..@history.size]
