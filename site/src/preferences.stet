// The choices that last from one visit to the next.
import storage
import ./players { Lineup }

live hints = storage.slot("hints", true, shows_notice: false)
live sound = storage.slot("sound", true, shows_notice: false)
live saved_lineup = storage.slot<Lineup>("lineup", players.usual_lineup, shows_notice: false)

pub live shows_hints = @hints.value
pub live plays_sound = @sound.value
pub live lineup = @saved_lineup.value
pub live is_unsaved = @hints.has_failed or @sound.has_failed or @saved_lineup.has_failed

pub fn toggle_hints() { @hints.set(not @shows_hints) }
pub fn toggle_sound() { @sound.set(not @plays_sound) }
pub fn save_lineup(chosen: Lineup) { @saved_lineup.set(chosen) }
