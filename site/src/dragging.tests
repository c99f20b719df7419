// Dragging with the mouse. touch.tests has all that a finger does.
import test_tabs { BrowserTab, css, wait }
import ./helpers { compounds_of, open_game, place_of, shooter }

with test_tabs

// These are in the table's own units.
pub fn point(tab: BrowserTab, x: F64, y: F64) { tab.point_at(css("#table"), x, y) }

fn pull_back(tab: BrowserTab) {
  point(tab, 170.0, 181.5)
  tab.pointer_down()
  point(tab, 18.0, 181.5)
}

pub fn nothing_was_played(tab: BrowserTab) -> Bool {
  wait(4s)
  shooter(tab) == ["Red"] and tab.count(css(".hand button")) == 6 and tab.count(css(".band")) == 0
}

test "pulling back from the launch line and letting go slides the puck" {
  tab = open_game()
  tab.click("sea")
  pull_back(tab)
  expect tab.texts(css(".controls b")) == ["35", "straight", "80%"]
  expect tab.texts(css(".band")) == ["80"]
  tab.pointer_up()
  wait(4s)
  expect compounds_of(tab, 0) == ["seahorse 2"]
}

test "a tap behind the red line only moves the puck" {
  tab = open_game()
  point(tab, 200.0, 396.0)
  tab.pointer_down()
  tab.pointer_up()
  expect nothing_was_played(tab) and place_of(tab, ".ready .puck") == (170.0, 396.0)
}

test "Escape gives up a pull" {
  tab = open_game()
  pull_back(tab)
  tab.press("escape")
  tab.pointer_up()
  expect nothing_was_played(tab)
}

test "a pull that's held while the shot is played another way doesn't play the rival's puck" {
  tab = open_game()
  pull_back(tab)
  tab.press_in("Slide", "enter")
  wait(4s)
  tab.pointer_up()
  wait(4s)
  expect shooter(tab) == ["Blue"] and tab.count(css(".hand button")) == 6
}

test "in a tall window the table points up, so a pull goes down" {
  tab = open_game()
  tab.resize(600, 1000)
  point(tab, 200.0, -800.0)
  tab.pointer_down()
  point(tab, 100.0, -700.0)
  expect tab.texts(css(".controls b")) == ["50", "45.0° right", "74%"]
}

// A slider rounds its value to its step, so one that's too coarse can't hold what a pull has set.
test "the sliders can play any shot that a pull can" {
  (pulled, typed) = (open_game(), open_game())
  for i in 0..8 {
    (x, y) = (250.0 - 3.0 * F64(i), 50.0 + 53.0 * F64(i))
    point(pulled, x, y)
    pulled.pointer_down()
    point(pulled, x - 60.0 - 17.0 * F64(i), y + 31.0 - 9.0 * F64(i))
    for slider in ["Position", "Aim", "Power"] { typed.type(slider, pulled.value(slider)) }
    expect typed.texts(css(".controls b")) == pulled.texts(css(".controls b"))
    pulled.press("escape")
    pulled.pointer_up()
  }
}
