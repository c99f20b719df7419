// Games and attempts that were saved before compounds were wanted.
import test_tabs { BrowserTab }
import ./dealing_in { expect_one_wanted, expect_sevens_round }
import ./helpers {
  all_but, hand_of, open_daily, open_game, set_book, view_of, wanted_line, waste_shots,
}

with test_tabs

// The page wrote this three shots into seed 7, before compounds were wanted. It's been rounded.
const old_save = """
  \{"lineup": [\{"name": "Red", "control": "person"}, \{"name": "Blue", "control": "person"}],
  "contest": \{"seed": 7, "player_count": 2, "round": \{"board": \{"couplings": \{"words": [
    "road", "foot", "rest", "up", "water", "time", "back", "boat",
    "house", "work", "room", "side", "bed", "out", "pack", "man"],
  "bonds": [\{"head": 2, "tail": 10, "owner": 0}]}, "discs": [
    \{"position": \{"x": 1044.15, "y": 56.98}, "velocity": \{"x": 0, "y": -0.0}, "radius": 39},
    \{"position": \{"x": 1057.74, "y": 168.72}, "velocity": \{"x": 0, "y": -0.0}, "radius": 39},
    \{"position": \{"x": 844.57, "y": 296.13}, "velocity": \{"x": 0, "y": 0}, "radius": 39},
    null, null, null, null,
    \{"position": \{"x": 419.06, "y": 183.49}, "velocity": \{"x": 0, "y": 0}, "radius": 39},
    null, null,
    \{"position": \{"x": 922.32, "y": 302.37}, "velocity": \{"x": 0, "y": 0}, "radius": 39},
    \{"position": \{"x": 603.37, "y": 420}, "velocity": \{"x": 0, "y": 0}, "radius": 39},
    null, null, null,
    \{"position": \{"x": 606.67, "y": 60.97}, "velocity": \{"x": 0, "y": 0}, "radius": 36}]},
  "hands": [[8, 14, 5, 4], [6, 12, 13, 3, 9]], "shooter": 1, "stage": "aiming", "idle_seats": 0},
  "earlier_scores": []}, "last_shot": "Red made restroom for 3."}
  """

fn open_old_save() -> BrowserTab {
  tab = open_game()
  tab.store(:local, "game", old_save)
  tab.visit("/")
  tab
}

test "an old save loads as it was, and its next round wants a compound" {
  tab = open_old_save()
  expect view_of(tab) == [
    "Round 1 of 4",
    "Red 0 +3 restroom 3 house · pack · time · water",
    "Blue 0 back · bed · out · up · work",
    "Red made restroom for 3. Over to Blue.",
    "Blue",
    "road 1044.2 57",
    "foot 1057.7 168.7",
    "boat 419.1 183.5",
    "side 603.4 420",
    "man 606.7 61",
    "rest 844.6 296.1",
    "room 922.3 302.4",
    "back 170 240",
  ]
  waste_shots(tab, 9)
  tab.click("Next round")
  expect_one_wanted(tab)
}

test "an old save may have had such a seed, and so deals what it would have dealt" {
  tab = open_old_save()
  set_book(tab, all_but(["sunflower"]))
  waste_shots(tab, 9)
  tab.click("Next round")
  expect_sevens_round(tab, 2)
}

test "an attempt that was saved before compounds were wanted goes on with none" {
  set_time_limit(120s)
  tab = open_daily()
  waste_shots(tab, 1)
  (key, field) =
    ("daily/attempt/2027-03-01", `"wanted":{"head":"under","tail":"arm","is_found":false},`)
  tab.store(:local, key, (tab.stored(:local, key) else "").replace(field, ""))
  tab.reload()
  expect hand_of(tab).size == 7 and wanted_line(tab).is_empty()
}
