import test_tabs { BrowserTab, css, open_blank_tab, wait }

// The first round of this game has sand at (677, 60), horse at (479, 180), bird at (803, 300) and
// house at (603, 420). Red holds black, box, ground, sea, snow and wood. Blue holds back, out,
// port, shoe, work and worm.
pub fn open_game(browser: Str = "tab") -> BrowserTab {
  tab = open_blank_tab(browser: browser)
  tab.store(:local, "game", none)
  tab.store(:local, "lineup", `[{"name": "Red"}, {"name": "Blue"}]`)

  // Sound would move a test to Chromium, which is much slower.
  tab.store(:local, "sound", "false")
  tab.visit("/?seed=7")
  tab.set_frame_rate(10)
  tab
}

// The table is the same. Red holds box, ground and wood, Blue back, shoe and worm, Green black, sea
// and snow, and Purple out, port and work.
pub fn open_game_of_four() -> BrowserTab {
  tab = open_game()
  tab.store(
    :local,
    "lineup",
    `[{"name": "Red"}, {"name": "Blue"}, {"name": "Green"}, {"name": "Purple"}]`,
  )
  tab.reload()
  tab
}

pub fn line_up(tab: BrowserTab, word: Str, lane: Int, power: Int, angle: Int = 0) {
  tab.click(css(".hand button", text: word))
  tab.type("Position", "{lane}")
  tab.type("Aim", "{angle}")
  tab.type("Power", "{power}")
}

pub fn play(tab: BrowserTab, word: Str, lane: Int, power: Int) {
  line_up(tab, word, lane, power)
  tab.click("Slide")
  wait(4s)
}

// The sea reaches the horse at a speed of 1045, and the pair leaves at 443. That carries the clasp
// 245 on, to 682, which is in the zone that's worth 2.
pub fn make_seahorse(tab: BrowserTab) { play(tab, "sea", 35, 80) }

pub fn shooter(tab: BrowserTab) -> List<Text> { tab.texts(css(".player[aria-current=true] h2")) }

pub fn compounds_of(tab: BrowserTab, seat: Int) -> List<Text> {
  tab.texts(css(".player.seat-{seat} li"))
}

// Where something is drawn, in the table's own units. Its transform begins "translate(X Y)".
pub fn place_of(tab: BrowserTab, selector: Str) -> (F64, F64) {
  transform = tab.attribute(css(selector), "transform") else panic("there's no transform")
  (inside, _) = (transform.strip_prefix("translate(") else "").cut(')')
  numbers = inside.words().list().filter_map(number => number.to_float())
  (numbers[0], numbers[1])
}

// Plays shots that are too weak to cross the foul line, and so leave the table as it is.
pub fn waste_shots(tab: BrowserTab, count: Int) {
  for _ in 0..count {
    tab.type("Power", "1")
    tab.click("Slide")
    wait(1s)
  }
}
