// Reads and writes the browser's one saved game. game.stet decides when.
import storage
import ./checkpoint { Checkpoint }

const key = "game"

live slot = storage.slot<Checkpoint?>(key, none, from_text: read_for_slot, shows_notice: false)

// The game that this page last read or tried to save, which goes on even if the save has gone. It
// doesn't follow the slot, so that a game in another tab doesn't disturb this one.
pub var last_known = @slot.value

pub live is_unsaved = @slot.has_failed

fn read_for_slot(text: Str) -> Checkpoint?? { some(some(try checkpoint.from_text(text))) }

// The slot won't do for this, since it stops following the storage once a save has failed.
pub fn stored() -> Checkpoint? { checkpoint.from_text(try Storage.get(:local, key)) }

pub fn read_again() {
  if stored() is some(game) { @last_known = game }
}

pub fn write(take game: Checkpoint) {
  @slot.set(game)
  @last_known = game

  // A reload that found the older save would undo the shots since then.
  if @slot.has_failed { _ = Storage.set(:local, key, none) }
}
