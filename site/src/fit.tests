// Whether what a player needs can be seen, in windows of different sizes.
import test_tabs { BoundingBox, BrowserTab, css, wait }
import ./helpers {
  all_but, open_afresh, open_daily, open_game, open_game_of_four, people, play, seat, set_book,
  start_game, wanted_line, waste_shots,
}

with test_tabs

// Boxes are measured in fractions of a pixel, so an edge is allowed one.
fn is_inside(inner: BoundingBox, outer: BoundingBox) -> Bool {
  inner.x >= outer.x - 1.0
    and inner.y >= outer.y - 1.0
    and inner.x + inner.width <= outer.x + outer.width + 1.0
    and inner.y + inner.height <= outer.y + outer.height + 1.0
}

fn window_of(width: Int, height: Int) -> BoundingBox {
  BoundingBox { x: 0.0, y: 0.0, width: F64(width), height: F64(height) }
}

fn finish_game(tab: BrowserTab, rounds: Int) {
  for round in 0..rounds {
    if round > 0 { tab.click("Next round") }
    waste_shots(tab, 12)
  }
}

fn make_long_news(tab: BrowserTab) {
  play(tab, "sea", 63, 85)
  play(tab, "work", 85, 90)
  play(tab, "ground", 99, 100)
  expect tab.has_text(
    css(".news"),
    "split workhouse, made birdhouse and made groundwork for 5. Off",
  )
}

// These lie either side of each size at which the layout changes, from a phone to a desktop.
const window_sizes = [
  (360, 640), (390, 800), (768, 1024), (568, 320), (667, 375), (820, 380), (1100, 510), (600, 512),
  (640, 520), (800, 600), (896, 600), (959, 600), (960, 600), (960, 704), (1024, 768), (1280, 720),
  (1920, 1080),
]

// A name can have twelve letters.
const long_names = ["Mohammed Ali", "Mary Woodham", "William Owen", "Gwendolyn Ma"]

fn expect_apart(boxes: [BoundingBox]) {
  for later, box in boxes {
    expect boxes[..later].all(earlier => not earlier.overlaps(box))
  }
}

fn expect_usable_sliders(tab: BrowserTab) {
  sliders = tab.bounding_boxes(css(".controls input"))
  expect sliders.size == 3 and sliders.all(slider => slider.width >= 100.0)
}

// No words are cut off, spill out of their part of the page, or lie on others.
fn expect_readable(tab: BrowserTab) {
  expect not tab.overflows_horizontally(css("html, header, .held, .controls label, .controls span"))
  expect_apart(tab.bounding_boxes(css("header > *")))
  for number, card in tab.bounding_boxes(css(".player")) {
    parts = tab.bounding_boxes(css(".player.seat-{number} > :is(h2, .score, .held)"))
    expect parts.all(part => is_inside(part, card))
    expect_apart(parts)
  }

  expect is_inside(tab.bounding_box(css(".news b")), tab.bounding_box(css(".news")))
  expect not tab.bounding_box(css(".news b")).overlaps(tab.bounding_box(css("#table")))
  expect_apart(tab.bounding_boxes(css(".scores, .news, #table, .hand, .controls")))
  expect_usable_sliders(tab)
}

// Of the first 30,000 seeds, these deal the hands with the most letters.
test "the longest hands and names can be read in any window" {
  set_time_limit(120s)
  (players, seed) = each((2, 9679), (3, 27481), (4, 20669))
  tab = open_afresh("/?seed={seed}", lineup: people(long_names[..players]))
  for (width, height) in window_sizes {
    tab.resize(width, height)
    expect_readable(tab)
  }
}

test "long news, and a score that's pending, can be read in any window" {
  set_time_limit(120s)
  tab = open_game()
  seat(tab, people(long_names[..2]))
  make_long_news(tab)
  for (width, height) in window_sizes {
    tab.resize(width, height)
    expect_readable(tab)
  }
}

test "the tallest final scores show whole in any window" {
  set_time_limit(120s)
  tab = open_game()
  seat(tab, people(long_names))
  finish_game(tab, 4)
  for (width, height) in window_sizes {
    tab.resize(width, height)
    card = tab.bounding_box(css(".results"))
    expect is_inside(card, window_of(width, height))
    expect tab.bounding_boxes(css(".results > *")).all(part => is_inside(part, card))
  }
}

test "no dialog has to be scrolled sideways in any window" {
  set_time_limit(120s)
  tab = open_game()
  tab.click(each("Word book", "How to play", "New game"))
  for (width, height) in window_sizes {
    tab.resize(width, height)
    expect not tab.overflows_horizontally(css("dialog, dialog .entries, dialog td"))
  }
}

// The test above opens the book and then shrinks the window, and this opens it in a small one.
test "the word book's counts show on a phone" {
  tab = open_game()
  tab.resize(360, 640)
  tab.click("Word book")
  expect not tab.overflows_horizontally(css(".entries"))
}

test "New game's name fields have room for Christopher in any window" {
  set_time_limit(120s)
  tab = open_game_of_four()
  tab.click("New game")
  tab.type("Red's name", "Christopher")
  for (width, height) in window_sizes[..] + [(479, 800), (480, 800)] {
    tab.resize(width, height)
    expect not tab.overflows_horizontally(css("dialog, dialog input"))
    expect tab.bounding_boxes(css("dialog input")).all(field => field.width >= 120.0)
  }
}

test "the notice that saving failed covers neither the sliders nor Slide, in any window" {
  set_time_limit(120s)
  tab = open_game()
  tab.set_storage_full(true)
  waste_shots(tab, 1)

  // Par's list lets the sliders be scrolled higher.
  if each(false, true) {
    tab.click("Daily")
    waste_shots(tab, 8)
    tab.click("Show par")
  }

  for (width, height) in window_sizes {
    tab.resize(width, height)
    for scroll in [-2000.0, 2000.0] {
      tab.scroll_by(css(".save-notice"), 0.0, scroll)
      notice = tab.bounding_box(css(".save-notice"))
      expect is_inside(notice, window_of(width, height))
      expect not notice.overlaps(tab.bounding_box(css(".controls")))
    }
  }
}

// The header, or a hand of eight, has the least room in these.
const daily_window_sizes = [(1088, 600), (1152, 600), (1152, 720), (415, 800), (416, 800)]

fn expect_daily_readable(tab: BrowserTab) {
  expect not tab.overflows_horizontally(css("html, header, .scores, .player h2, .daily-tools > *"))
  expect not tab.overflows_horizontally(css(".seat-1 ul, .par-list li, .controls span, .hand"))
  expect_apart(tab.bounding_boxes(css("header > *, .player, .daily-tools > *")))
  expect_apart(tab.bounding_boxes(css(".scores, .news, #table, .hand, .controls, .par-list")))
  expect_usable_sliders(tab)
}

test "a daily table, its date, its par and all eight words show whole in any window" {
  set_time_limit(120s)
  tab = open_game()
  is_one_wanted = each(false, true)
  set_book(tab, all_but(if is_one_wanted { ["underground"] } else { ["sunflower"] }))
  tab.click("Daily")
  for (width, height) in window_sizes[..] + daily_window_sizes {
    tab.resize(width, height)
    expect_daily_readable(tab)
    if is_one_wanted { expect_wanted_readable(tab, window_of(width, height)) }
    parts = tab.bounding_boxes(css(".round, #table, .hand button, .seat-1 li, .daily-tools > *"))
    expect parts.size == 13 and parts.all(part => is_inside(part, window_of(width, height)))
    expect_apart(parts)
  }
}

test "Show par, a finished attempt and practice beside the list fit any window" {
  set_time_limit(240s)
  tab = open_daily()
  waste_shots(tab, 8)
  for (press, pause) in [("Show par", 12s), ("Stop", 1s), ("Try again", 1s)] {
    tab.click(press)
    wait(pause)
    if press == "Stop" { tab.click("Copy result") }
    for (width, height) in window_sizes[..] + daily_window_sizes {
      tab.resize(width, height)
      tab.scroll_by(css("#table"), 0.0, -2000.0)
      expect_daily_readable(tab)
      expect tab.bounding_boxes(css(".par-list li")).size == 8
      if press != "Stop" { continue }
      card = tab.bounding_box(css(".results"))
      parts = tab.bounding_boxes(css(".results :is(h2, dt, dd, button, p)"))
      expect is_inside(card, window_of(width, height)) and parts.all(part => is_inside(part, card))
      expect_apart(parts)
      expect_apart(tab.bounding_boxes(css(".results, .scores, .controls, .par-list")))
    }
  }
}

fn expect_wanted_readable(tab: BrowserTab, window: BoundingBox) {
  line = tab.bounding_box(css(".wanted"))
  expect is_inside(line, window) and is_inside(tab.bounding_box(css(".wanted b")), line)
  expect not tab.overflows_horizontally(css(".wanted"))
  others = tab.bounding_boxes(css("h1, .round, .tool, .scores, .news, #table, .hand"))
  expect not others.any(other => other.overlaps(line))
}

test "the longest wanted compound shows whole in any window, and pushes nothing out of sight" {
  set_time_limit(120s)
  tab = open_game_of_four()
  set_book(tab, all_but(["groundwater"]))
  start_game(tab)
  expect wanted_line(tab) == ["Wanted: groundwater"]

  // The title is at its full size from 704 wide.
  for (width, height) in window_sizes[..] + daily_window_sizes + [(704, 600)] {
    tab.resize(width, height)
    window = window_of(width, height)
    expect_readable(tab)
    expect_wanted_readable(tab, window)
    expect tab.bounding_boxes(css("#table, .hand button")).all(part => is_inside(part, window))
  }
}
