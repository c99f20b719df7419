// Whether what a player needs can be seen, in windows of different sizes.
import test_tabs { BoundingBox, BrowserTab, css }
import ./helpers { open_game, open_game_of_four, play, waste_shots }

with test_tabs

fn seat(tab: BrowserTab, names: [Str]) {
  tab.store(:local, "lineup", "[{names.map(name => "\{\"name\": \"{name}\"}").join(", ")}]")
  tab.reload()
}

// Boxes are measured in fractions of a pixel, so an edge is allowed one.
fn is_inside(inner: BoundingBox, outer: BoundingBox) -> Bool {
  inner.x >= outer.x - 1.0
    and inner.y >= outer.y - 1.0
    and inner.x + inner.width <= outer.x + outer.width + 1.0
    and inner.y + inner.height <= outer.y + outer.height + 1.0
}

fn finish_game(tab: BrowserTab, rounds: Int) {
  for round in 0..rounds {
    if round > 0 { tab.click("Next round") }
    waste_shots(tab, 12)
  }
}

fn make_long_news(tab: BrowserTab) {
  play(tab, "sea", 63, 85)
  play(tab, "work", 85, 90)
  play(tab, "ground", 99, 100)
  expect tab.has_text(
    css(".news"),
    "split workhouse, made birdhouse and made groundwork for 5. Off",
  )
}

test "four players on a laptop can read each other's hands" {
  tab = open_game()
  seat(tab, ["Christopher", "Alexandra", "Margaret", "Muhammad"])
  tab.resize(1280, 720)
  expect not tab.overflows_horizontally(css(".held"))
}

test "the sliders can be used in a small window" {
  tab = open_game()
  tab.resize(640, 520)
  expect tab.bounding_box("Aim").width >= 100.0
}

test "the final scores fit a phone that's on its side" {
  set_time_limit(120s)
  tab = open_game_of_four()
  finish_game(tab, 4)
  tab.resize(667, 375)
  window = BoundingBox { x: 0.0, y: 0.0, width: 667.0, height: 375.0 }
  expect is_inside(tab.bounding_box(css(".results")), window)
}

test "long news on a phone doesn't run under the table" {
  tab = open_game()
  seat(tab, ["Christopher", "Alexandra"])
  make_long_news(tab)
  tab.resize(360, 640)
  expect not tab.bounding_box(css(".news b")).overlaps(tab.bounding_box(css("#table")))
}

test "the word book's counts show on a phone" {
  tab = open_game()
  tab.resize(360, 640)
  tab.click("Word book")
  expect not tab.overflows_horizontally(css(".entries"))
}
