// The game that's being played. It follows from the save's text, which only moves.stet changes.
import ./browser_save
import ./damage { open }
import ./rules/game { left_alone }
import ./rules/village { Village }

pub live (played, damage) = open(browser_save.text_in_play)
pub live now = @played.now

// The village year by year, and what it would have been with the same rains and no changes.
live seed = @played.seed  // So that the sixty years below are played again only for new rains.
pub live unchanged = left_alone(@seed)
pub live history = @played.history()
pub live old_ways: List<Village> = @unchanged.history()[..@history.size]
