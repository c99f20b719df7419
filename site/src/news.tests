import test_tabs { BrowserTab, becomes_true, css, open_tab, wait }
import ./helpers { compounds_of, line_up, make_seahorse, open_game, play, waste_shots }

with test_tabs

fn news(tab: BrowserTab) -> Text { tab.texts(css(".news")).join("") }

test "the news tells of a compound, and of a steal" {
  tab = open_game()
  expect news(tab) == "Over to Red. Pick a word, pull back on the table and let go."
  make_seahorse(tab)
  expect news(tab) == "Red made seahorse for 2. Over to Blue."
  play(tab, "port", 35, 80)
  expect news(tab) == "Blue split seahorse and made seaport for 2. Off the end: horse. Over to Red."
}

test "it doesn't say that a compound was made, if the same shot left it split" {
  (word, lane, told) = each(
    ("work", 78, "Blue made birdhouse for 5."),
    ("port", 49, "Blue split seahorse and made seabird for 3."),
  )
  tab = open_game()
  make_seahorse(tab)
  play(tab, word, lane, 100)
  expect news(tab) == "{told} Over to Red."
}

test "it says who lost a compound whose halves were split and rejoined" {
  tab = open_game()
  make_seahorse(tab)
  play(tab, "out", 27, 100)
  expect compounds_of(tab, 0).is_empty() and compounds_of(tab, 1) == ["seahorse 3"]
  expect news(tab) == "Blue took seahorse from Red for 3. Over to Red."
}

test "it tells of a compound that's pushed into another zone" {
  tab = open_game()
  make_seahorse(tab)
  play(tab, "shoe", 35, 57)
  expect news(tab) == "Blue moved seahorse from 2 to 3. Over to Red."
}

test "it tells of pucks that are lost, and of the last puck" {
  tab = open_game()
  line_up(tab, "sea", 68, 100, angle: -85)
  tab.click("Slide")
  wait(3s)
  expect news(tab) == "Red slid sea. Off the end: sea. Over to Blue."
  waste_shots(tab, 10)
  expect news(tab) == "Red slid wood. Short of the red line: wood. Over to Blue, for the last puck."
}

test "a compound that goes over the end has no points" {
  tab = open_game()
  play(tab, "black", 65, 100)
  expect news(tab) == "Red made blackbird. Off the end: bird and black. Over to Blue."
}

test "a new compound's name appears on the table for a moment" {
  tab = open_game()
  line_up(tab, "sea", 35, 80)
  tab.click("Slide")
  expect becomes_true(1s, () => tab.count(css(".new-word", text: "seahorse")) == 1)
  wait(2s)
  expect tab.count(css(".new-word")) == 0
}

// The first seat is called You until it's renamed.
fn give_first_seat_to_computer() -> BrowserTab {
  tab = open_tab("/")
  tab.set_frame_rate(10)
  tab.click("Sound")
  tab.click("New game")
  tab.type("Who plays Red", "Easy computer")
  tab.click("Start")
  tab
}

test "the computer's turn reads well when its seat is called You" {
  expect news(give_first_seat_to_computer()) == "Over to You, lining up a shot…"
}

test "all through a round, a name is followed only by a verb that suits You as well as Ada" {
  tab = give_first_seat_to_computer()
  var verbs = Set<Text>()
  for _ in 0..200 {
    words = news(tab).replace("from You", "from them").words().list().map(word => Text(word))
    for i in 1..words.size {
      if words[i - 1] == "You" { verbs.add(words[i]) }
    }

    wait(400ms)
  }

  expect tab.is_visible("End of round 1") and verbs.size > 0
  for verb in verbs { expect verb is "slid" | "made" | "took" | "split" | "moved" }
}
