// Show par.
import test_tabs { BrowserTab, becomes_true, css, wait }
import ./helpers {
  counts_in_book, figures, hand_of, march_first_par, open_afresh, open_daily, play_all, pucks_held,
  view_of, waste_shots,
}

with test_tabs

fn all_saved(tab: BrowserTab) -> List<Text> {
  tab.stored_keys(:local).map(key => "{key} {tab.stored(:local, key) else ""}")
}

const listed: List<Text> = [
  "1. milk Position 47 Aim straight Power 96%",
  "2. tub Position 16 Aim 3.7° left Power 85%",
  "3. arm Position 32 Aim 4.6° right Power 87%",
  "4. boat Position 15 Aim 32.6° right Power 95%",
  "5. camp Position 95 Aim 22.5° left Power 100%",
  "6. egg Position 22 Aim 18.1° right Power 46%",
  "7. gold Position 34 Aim 25.6° right Power 89%",
  "8. watch Position 32 Aim 24.3° right Power 96%",
]

test "par's shots score par and count for nothing, and score par again as a player's practice" {
  set_time_limit(120s)
  tab = open_daily()
  waste_shots(tab, 7)
  expect not tab.is_visible("Show par")
  waste_shots(tab, 1)
  saved = all_saved(tab)
  tab.click("Show par")
  expect tab.texts(css(".news")) == ["Next: milk, position 47, aim straight, power 96%."]
  expect tab.is_disabled("Slide") and not tab.is_visible("Show par")
  wait(1500ms)
  expect tab.texts(css(".controls b")) == ["47", "straight", "96%"]
  expect tab.texts(css(".par-list [aria-current=true]")) == listed[..1]
  expect becomes_true(60s, () => tab.is_visible("Try again"))
  expect figures(tab) == ["20", "20", "-5", "1"] and all_saved(tab) == saved
  expect tab.texts(css(".par-list li")) == listed and not tab.is_visible("Stop")

  tab.click("Try again")
  expect tab.is_visible("Practice") and tab.texts(css(".par-list li")) == listed
  expect not tab.is_visible("Show par") and tab.texts(css(".player h2")) == ["You", "Webster"]
  play_all(tab, march_first_par)
  expect figures(tab) == ["20", "20", "-5", "1"] and tab.is_visible("Practice")
  expect counts_in_book(tab).get("buttermilk") == 1
  tab.click("Copy result")
  expect (tab.copied() else "").starts_with("Compound Word Shuffleboard 2027-03-01: -5 (par 20)\n")
}

test "stopping or reloading partway brings back the finished attempt" {
  set_time_limit(120s)
  tab = open_daily()
  waste_shots(tab, 8)
  (finished, saved) = (view_of(tab), all_saved(tab))
  tab.click("Show par")
  wait(each(1s, 2200ms))
  if each(true, false) {
    tab.click("Stop")
    expect tab.texts(css(".par-list li")) == listed
  } else {
    tab.reload()
  }

  wait(10s)
  expect view_of(tab) == finished and all_saved(tab) == saved
}

test "leaving partway plays none of par's shots in the game" {
  set_time_limit(120s)
  tab = open_daily()
  waste_shots(tab, 8)
  saved = all_saved(tab)
  tab.click("Show par")
  wait(1s)
  tab.click("Back to game")
  wait(10s)
  expect hand_of(tab).size == 6 and tab.count(css(".par-list")) == 0 and all_saved(tab) == saved
}

test "pressing Daily on today's table changes nothing, and adds nothing to the history" {
  set_time_limit(120s)
  tab = open_afresh("/")
  waste_shots(tab, 1)
  waiting = view_of(tab)
  tab.click("Daily")
  waste_shots(tab, 8)
  for button in ["Show par", "Stop", "Daily"] { tab.click(button) }
  expect tab.is_visible("Table finished") and tab.texts(css(".par-list li")) == listed
  tab.back()
  expect view_of(tab) == waiting and pucks_held(tab) == 11
}
