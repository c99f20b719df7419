import test_tabs { css, role, wait }
import ./helpers { compounds_of, open_game, seat, shooter }
import ./players { Player }

with test_tabs

test "a shot can be played from the keyboard" {
  tab = open_game()
  for key in ["n", "n", "n", "down", "down", "up", "left"] { tab.press(key) }
  for _ in 0..4 { tab.press("shift+up") }
  for _ in 0..16 { tab.press("right") }
  expect tab.texts(css(".ready")) == ["sea"]
  expect tab.texts(css(".controls b")) == ["34", "0.5° right", "80%"]
  tab.press("s")
  wait(4s)
  expect compounds_of(tab, 0) == ["seahorse 2"]
}

test "holding the key down doesn't play the next turn too" {
  tab = open_game()
  tab.key_down("s")
  wait(4s)
  tab.key_repeat("s")
  wait(4s)
  expect shooter(tab) == ["Blue"]
}

test "a person can't aim or play for the computer" {
  tab = open_game()
  seat(tab, [Player { name: "Red", control: :easy }, Player { name: "Blue" }])
  for key in ["n", "down", "right", "shift+down", "s"] { tab.press(key) }
  expect tab.texts(css(".ready")) == ["black"] and tab.count(css(".hand button")) == 6
  expect tab.texts(css(".controls b")) == ["50", "straight", "50%"]
}

test "a slider that has the focus keeps the arrows" {
  tab = open_game()
  tab.press_in("Position", "right")
  expect tab.texts(css(".controls b")) == ["51", "straight", "50%"]
}

test "keys do nothing behind the help, which lists them" {
  tab = open_game()
  tab.click("How to play")
  tab.press("s")
  tab.click("Keys")
  expect tab.is_visible("Next word")
  tab.click("Got it")
  wait(4s)
  expect shooter(tab) == ["Red"]
}

test "the arrows turn with the table in a tall window" {
  tab = open_game()
  tab.resize(600, 1000)
  for key in [
    "left", "left", "right", "up", "up", "down", "shift+right", "shift+right", "shift+left",
  ] {
    tab.press(key)
  }

  expect tab.texts(css(".controls b")) == ["54", "0.5° left", "52%"]
}

test "the keyboard can aim to a tenth of a degree, as a pull can" {
  tab = open_game()
  tab.press_in("Aim", "right")
  expect tab.texts(css(".controls b")) == ["50", "0.1° right", "50%"]
}

test "a header button that's only an icon shows its name when it's tabbed to" {
  tab = open_game()
  tab.resize(1024, 768)
  for name in ["Daily", "Hints", "Sound", "Word book", "How to play", "New game"] {
    tab.press("tab")
    wait(1s)
    expect tab.is_focused(role(:button, name)) and tab.texts(role(:tooltip)) == [name]
  }
}
