// Every way that another table is set out: by coming to an address, or by a button.
import ./address
import ./daily
import ./game
import ./players { Lineup }
import ./puzzle
import ./shown
import ./sound

// Daily, Back to game, and the browser's own Back and Forward change only the address. However the
// page comes to one, it shows what loading it would.
task follow_address {
  restart on address.moves

  // The first address's game was chosen as the page loaded.
  if address.moves > 0 { game.choose_again() }
  if address.daily() is some(asked) { open_daily(asked) } else { open_game() }
  shown.set_out_table()
}

fn open_daily(asked: Str) {
  today = daily.today()
  found = puzzle.date_for(asked, today)
  date = found else today
  daily.open(date, is_in_place_of_another: found is none)

  // Otherwise a reload after midnight would open another table.
  if found is none { address.correct_to_table(date) }
}

fn open_game() {
  daily.close()
  game.open()
}

pub fn start_game(lineup: Lineup) {
  sound.wake()
  daily.close()
  game.start(lineup)
  shown.set_out_table()
  address.drop_seed_and_date()
}

pub fn start_next_round() {
  game.start_next_round()
  shown.set_out_table()
}

pub fn try_again() {
  daily.try_again()
  shown.set_out_table()
}

pub fn show_par() {
  sound.wake()
  daily.show_par()
  shown.set_out_table()
}

pub fn stop_par() {
  daily.stop_par()
  shown.set_out_table()
}
