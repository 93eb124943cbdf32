// The save as the browser keeps it. Another tab may change it at any time, and a write can fail.
import json
import storage
import ./rules/game { Game }
import ./save { Saved, first_rains }

pub const storage_key = "goats-in-the-branches"

// The slot only writes the save. It's no good for reading: it takes all unreadable saves for the
// same, and after a failed write it stops hearing other tabs. Its own notice of a failed write
// wouldn't come back once it was dismissed.
live slot = storage.slot(storage_key, Saved { seed: first_rains }, shows_notice: false)

// The text that the browser had when this tab last looked, and the text of the game that this tab
// is playing. They differ only after a failed write.
var text_last_read = read()
pub var text_in_play = @text_last_read

// Whether this tab's last move couldn't be saved, and the player hasn't dismissed the notice of it.
pub var warns_of_unsaved = false

fn read() -> Text? { Storage.get(:local, storage_key) }

// Whether the save is still as it was when this tab last looked.
pub fn is_up_to_date() -> Bool { read() == @text_last_read }

// Plays whatever the browser has now, in place of this tab's game.
pub fn load() {
  @text_last_read = read()
  @text_in_play = @text_last_read
}

pub fn write(game: Game) {
  // Unless the browser is seen to have this very game afterward, the player is warned.
  claim @text_last_read == json.encode(Saved(game)) or @warns_of_unsaved

  @slot.set(Saved(game))
  @text_last_read = read()
  @text_in_play = json.encode(Saved(game))
  @warns_of_unsaved = @text_last_read != @text_in_play
}

pub fn dismiss_unsaved() { @warns_of_unsaved = false }
