import test_tabs { BrowserTab, css, wait }
import time
import ./helpers { figures, hand_of, march_first_par, open_daily, play_all, view_of, waste_shots }

with test_tabs

fn streak(tab: BrowserTab) -> Text { figures(tab)[3] }

fn finish_today(tab: BrowserTab) {
  tab.click("Daily")
  waste_shots(tab, 8)
}

test "eight shots that fall short score Webster's points against you, and that can be copied" {
  set_time_limit(120s)
  tab = open_daily()
  waste_shots(tab, 7)
  expect not tab.is_visible("Copy result")
  waste_shots(tab, 1)
  expect tab.texts(css(".results dt")) == ["Score", "Par", "Result", "Streak"]
  expect figures(tab) == ["-5", "20", "-5", "1"] and not tab.is_visible("Practice")

  tab.visit("/?daily=2027-03-01&seed=7#top")
  expect figures(tab) == ["-5", "20", "-5", "1"] and not tab.is_visible("Practice")
  tab.click("Copy result")
  [first, second] = (tab.copied() else "").lines() else panic("there aren't two lines")
  expect first == "Compound Word Shuffleboard 2027-03-01: -5 (par 20)"
  expect second.starts_with("http") and second.ends_with("/?daily=2027-03-01")
  expect tab.is_visible("Copied.")
}

type RefusingCopier {}

RefusingCopier is Copier {
  fn write(self, _text: Str) -> Copier.write { :refused }
}

test "a result that the browser won't copy is shown" with Copier = RefusingCopier {} {
  set_time_limit(120s)
  tab = open_daily()
  waste_shots(tab, 8)
  tab.click("Copy result")
  expect tab.value("Your result")
    .starts_with("Compound Word Shuffleboard 2027-03-01: -5 (par 20)\nhttp")
  expect not tab.is_visible("Copied.")
}

test "a result counts once its last shot is let go" {
  set_time_limit(120s)
  tab = open_daily()
  play_all(tab, march_first_par[..7])
  tab.click("Slide")
  expect not tab.is_visible("Try again")
  tab.reload()
  expect figures(tab)[0] == figures(tab)[2] and streak(tab) == "1"
}

test "the streak goes by the day of each result's first shot" {
  set_time_limit(120s)
  tab = open_daily()
  waste_shots(tab, 8)
  tab.click("Back to game")
  wait(24h)
  finish_today(tab)
  expect streak(tab) == "2"
  tab.click("Back to game")

  wait((time.parse("2027-03-03T23:58:00Z") else panic("that is no time")) - Clock.now())
  tab.click("Daily")
  waste_shots(tab, 1)
  wait(3m)
  tab.reload()
  wait(4m)
  expect tab.has_text(css(".round"), "2027-03-03") and hand_of(tab).size == 7
  waste_shots(tab, 7)
  expect tab.has_text(css(".round"), "2027-03-03") and streak(tab) == "3"

  wait(24h)
  expect streak(tab) == "0"
  tab.visit("/?daily=2027-03-04")
  waste_shots(tab, 8)
  expect figures(tab)[2] == figures(tab)[0] and streak(tab) == "0"
  finish_today(tab)
  expect tab.address() == "/?daily=2027-03-05" and streak(tab) == "1"
}

test "the first tab to finish has the result, whether or not the other hears of it" {
  set_time_limit(120s)
  (first, second) = (open_daily(), open_daily())
  play_all(first, march_first_par[..7])
  expect hand_of(second).size == 8
  if each(true, false) {
    waste_shots(second, 8)
    expect first.is_visible("Practice") and hand_of(first).size == 1
    expect figures(second) == ["-5", "20", "-5", "1"]
  } else {
    first.store(
      :local,
      "daily/result/2027-03-01",
      `{"score": -5, "is_on_time": true}`,
      is_heard: false,
    )
  }

  play_all(first, march_first_par[7..])
  expect figures(first) == ["20", "20", "-5", "1"] and first.is_visible("Practice")
  first.reload()
  expect figures(first) == ["20", "20", "-5", "1"] and first.is_visible("Practice")
}

test "two tabs that finish together agree on the result" {
  set_time_limit(120s)
  (first, second) = (open_daily(), open_daily())
  play_all(first, march_first_par[..7])
  waste_shots(second, 7)
  second.type("Power", "1")
  for tab in [second, first] { tab.click("Slide") }
  wait(5s)
  expect figures(first)[2] == "-5" and first.is_visible("Practice")
  expect figures(second) == ["-5", "20", "-5", "1"] and not second.is_visible("Practice")
}

test "an attempt that can't be read starts afresh as practice, and the result stays" {
  set_time_limit(120s)
  tab = open_daily()
  waste_shots(tab, 8)
  whole = tab.stored(:local, "daily/attempt/2027-03-01") else panic("the attempt wasn't saved")
  tab.store(:local, "daily/attempt/2027-03-01", each("nonsense", "null", whole[..whole.size / 2]))
  tab.reload()
  expect hand_of(tab).size == 8 and tab.is_visible("Practice")
  play_all(tab, march_first_par)
  expect figures(tab) == ["20", "20", "-5", "1"]
}

test "a browser that won't save keeps earlier results, and practice doesn't replace a new one" {
  set_time_limit(120s)
  tab = open_daily()
  waste_shots(tab, 8)
  tab.click("Back to game")
  wait(24h)
  tab.set_storage_full(true)
  finish_today(tab)
  unsaved = figures(tab)
  expect unsaved[3] == "2"
  tab.click("Try again")
  expect tab.is_visible("Practice")

  if each(true, false) {
    tab.set_storage_full(false)
    waste_shots(tab, 1)
    tab.reload()
    expect tab.is_visible("Practice")
    waste_shots(tab, 7)
    expect figures(tab) == unsaved
  } else {
    tab.visit("/?daily=2027-03-01")
    expect figures(tab) == ["-5", "20", "-5", "1"]
  }
}
