// The choices that last from one visit to the next.
import storage

live hints = storage.slot("hints", true)

pub live shows_hints = @hints.value

pub fn toggle_hints() { @hints.set(not @shows_hints) }
