// Which game each address shows. test/history.mjs has what only plain Chromium can show.
import random
import test_tabs { BrowserTab, becomes_true, css, open_tab, wait }
import ./checkpoint { Checkpoint }
import ./helpers {
  colors, hand_of, hands, open_afresh, open_seed, pucks_held, saved_game, start_game, view_of,
  waste_shots,
}
import ./players { Control }

with test_tabs

test "Back to a seed's address shows its game, and Forward the one that was started since" {
  set_time_limit(120s)
  tab = open_seed(7)
  opening = view_of(tab)
  tab.click("Daily")
  start_game(tab)
  waste_shots(tab, 3)
  started = view_of(tab)

  tab.back()
  expect tab.address() == "/?seed=7" and view_of(tab) == opening and pucks_held(tab) == 12
  expect hand_of(tab) == ["boat", "house", "pack", "rest", "time", "water"]
  if each(true, false) { tab.reload() }
  expect view_of(tab) == opening
  tab.forward()
  expect tab.address() == "/" and view_of(tab) == started and pucks_held(tab) == 9
}

test "with no game saved, the plain address starts its own, and not a seed's that hadn't begun" {
  set_time_limit(120s)
  tab = open_seed(7)
  sevens_hand = hand_of(tab)
  tab.click("Daily")
  tab.click("Back to game")
  expect hand_of(tab) != sevens_hand and view_of(open_tab("/")) == view_of(tab)
}

test "Back between two entries of one address shows the save, as a reload would" {
  set_time_limit(120s)
  tab = open_seed(7)
  start_game(tab)
  tab.click("Daily")
  start_game(tab)
  other = open_tab("/")
  waste_shots(other, 2)
  tab.back()
  expect tab.address() == "/" and view_of(tab) == view_of(other)
}

test "the game waits behind a daily table even if another tab's failure has dropped its save" {
  set_time_limit(120s)
  tab = open_seed(7)
  waste_shots(tab, 2)
  played = view_of(tab)
  tab.click("Daily")
  tab.store(:local, "game", none)
  if each(true, false) { tab.back() } else { tab.click("Back to game") }
  expect view_of(tab) == played
  tab.reload()
  expect view_of(tab) == played
}

test "in a browser that won't save, Back and Forward keep the game that was being played" {
  set_time_limit(120s)
  tab = open_seed(7)
  tab.set_storage_full(true)
  tab.click("Daily")
  start_game(tab)
  waste_shots(tab, 3)
  started = view_of(tab)
  tab.back()
  expect pucks_held(tab) == 12
  tab.forward()
  expect view_of(tab) == started

  // A game that's been saved since comes first.
  tab.back()
  tab.set_storage_full(false)
  other = open_tab("/")
  waste_shots(other, 1)
  tab.forward()
  expect view_of(tab) == view_of(other)
}

fn wait_for_a_person(tab: BrowserTab) { expect becomes_true(30s, () => tab.is_enabled("Slide")) }

test "the computer's shot doesn't save a seed's game, and a person's does" {
  set_time_limit(120s)
  tab = open_afresh("/", lineup: colors([:easy, :person]))
  wait_for_a_person(tab)
  waste_shots(tab, 1)
  wait_for_a_person(tab)
  first = view_of(tab)

  tab.visit("/?seed=7")
  wait_for_a_person(tab)
  expect pucks_held(tab) == 11
  tab.reload()
  expect pucks_held(tab) == 12
  wait_for_a_person(tab)
  tab.visit("/")
  expect view_of(tab) == first and pucks_held(tab) == 9

  tab.visit("/?seed=7")
  wait_for_a_person(tab)
  waste_shots(tab, 1)
  tab.visit("/")
  expect tab.texts(css(".seat-1 .held")) == ["bed · man · out · up · work"]
    and pucks_held(tab) == 10

  // From then on the computer's shots are saved too.
  tab.visit("/?seed=7")
  wait_for_a_person(tab)
  tab.reload()
  expect pucks_held(tab) == 9
}

test "the computer's shot doesn't save a seed's game that Back leads to, though a person has played" {
  set_time_limit(120s)
  tab = open_afresh("/?seed=7", lineup: colors([:easy, :person]))
  tab.click("Daily")
  start_game(tab)
  wait_for_a_person(tab)
  waste_shots(tab, 1)
  wait_for_a_person(tab)
  (started, saved) = (view_of(tab), tab.stored(:local, "game"))

  tab.back()
  wait_for_a_person(tab)
  expect tab.address() == "/?seed=7" and pucks_held(tab) == 11
  expect tab.stored(:local, "game") == saved
  tab.forward()
  expect tab.address() == "/" and view_of(tab) == started and pucks_held(tab) == 9
}

test "a seed's game between computers is first saved at Next round" {
  set_time_limit(120s)
  tab = open_afresh("/", lineup: colors([:easy, :easy]))
  saved = tab.stored(:local, "game")
  tab.visit("/?seed=7")
  expect becomes_true(120s, () => tab.is_visible("Next round"))
  expect tab.stored(:local, "game") == saved

  tab.click("Next round")
  expect becomes_true(10s, () => pucks_held(tab) == 11)
  tab.visit("/")
  expect tab.is_visible("Round 2 of 4") and pucks_held(tab) == 11
}

test "a tab's computer takes the save from another game only if a person has played in that tab" {
  set_time_limit(120s)
  was_played_in = each(false, true)
  lineup = colors(if was_played_in { [:person, :easy] } else { [:easy, :person] })
  tab = open_afresh("/", lineup: lineup)
  seed = saved_game(tab).contest.seed
  other = open_tab("/?seed=7")
  other.click("New game")
  other.type("Who plays Red", "Person")
  if was_played_in { waste_shots(tab, 1) }
  other.click("Start")
  started = saved_game(other)
  wait_for_a_person(tab)
  expect if was_played_in {
    saved_game(tab).contest.seed == seed
  } else {
    saved_game(tab) == started
  }
}

type Step = enter_plain | enter_seven | enter_eight | reload | leave_and_return | play

fn shows(tab: BrowserTab, game: Checkpoint) -> Bool {
  round = game.contest.round
  hands(tab) == round.hands.map(hand => hand.map(puck => Text(round.board.word(puck))))
}

// Each step is followed by time for the computer to shoot.
test "only a person's play replaces the saved game, which then keeps every shot" {
  set_time_limit(120s)
  lineups: List<List<Control>> = [
    [:easy, :person],
    [:person, :easy],
    [:easy, :easy],
    [:easy, :easy, :person],
  ]
  walk = each(0..12)
  tab = open_afresh("/", lineup: colors(lineups[walk % lineups.size]))
  var seed = saved_game(tab).contest.seed, rng = random.new(walk)
  for _ in 0..12 {
    match Step.all[rng.below(Step.all.size)] {
      :enter_plain => tab.visit("/")
      :enter_seven => tab.visit("/?seed=7")
      :enter_eight => tab.visit("/?seed=8")
      :reload => tab.reload()
      :leave_and_return => {
        tab.visit("/?seed=9")
        wait(3s)
        tab.back()
      }
      :play => if tab.is_enabled("Slide") {
        waste_shots(tab, 1)
        seed = tab.address().strip_prefix("/?seed=")?.to_int() else seed
      }
    }

    wait(3s)
    expect saved_game(tab).contest.seed == seed
    if tab.address() == "/" or tab.address() == "/?seed={seed}" {
      expect shows(tab, saved_game(tab))
    }
  }
}
