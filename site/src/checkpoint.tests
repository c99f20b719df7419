import random
import ./contest { PlayerCount }
import ./players { Player }

fn new_game(seed: Int, player_count: PlayerCount) -> Checkpoint {
  Checkpoint(List.filled_by(player_count, seat => Player { name: "P{seat}" }), seed, false, Map())
}

fn reloaded(game: Checkpoint) -> Checkpoint {
  from_text(json.encode(game)) else panic("a real game couldn't be read back")
}

// The other game is never saved, and a copy of its round moves a step at a time, as on the page.
test "a game that's reloaded at every chance goes just as one that isn't" (
  seed: Int,
  player_count: PlayerCount,
) {
  set_time_limit(120s)
  var game = reloaded(new_game(seed, player_count)), unbroken = Contest(seed, player_count)
  var rng = random.new(seed)
  while not unbroken.is_over() {
    if unbroken.round.stage == :over {
      unbroken.start_next_round()
      game.start_next_round(Map())
    } else {
      shot = Shot {
        puck: unbroken.round.hand()[0],
        lane: rng.between(0, 100),
        angle: rng.between(-150, 150),
        power: rng.between(15, 100),
      }

      var drawn = copy unbroken.round, events = List<Event>()
      expect drawn.slide(shot)
      while drawn.stage == :sliding { drawn.step(edit events) }
      _ = unbroken.play(shot)
      expect game.play(shot) == events and game.contest.round == drawn
    }

    expect reloaded(game) == game and game.contest == unbroken
    game = reloaded(game)
  }
}

// Red's seahorse is on the table, Blue is to play, and they each have one puck left.
const sample = """
  \{"lineup": [\{"name": "Red"}, \{"name": "Blue"}], "last_shot": "Red made seahorse for 2.",
  "wanted": \{"head": "horse", "tail": "shoe", "is_found": false},
  "contest": \{"seed": 7, "player_count": 2, "earlier_scores": [[3, 4]],
  "round": \{"hands": [[2], [3]], "shooter": 1, "stage": "aiming", "board": \{
  "couplings": \{"words": ["sea", "horse", "port", "shoe"],
  "bonds": [\{"head": 0, "tail": 1, "owner": 0}]},
  "discs": [\{"position": \{"x": 646.0, "y": 180.0}, "radius": 36.0},
  \{"position": \{"x": 724.0, "y": 180.0}, "radius": 42.0}, null, null]}}}}
  """

test "a save is read whole or not at all" {
  game = from_text(sample) else panic("the sample couldn't be read")
  expect game.contest.round_number() == 2 and game.contest.total(1) == 4
  expect game.contest.round.points(0) == 2 and game.contest.round.hand() == [3]
  for size in 0..sample.size { expect from_text(sample[..size]) is none }
}

test "a save that breaks a rule, or that no game could reach, isn't read" {
  (good, bad) = each(
    (`"head": 0, "tail": 1`, `"head": 1, "tail": 0`),
    (`"owner": 0}`, `"owner": 0}, {"head": 0, "tail": 1, "owner": 1}`),
    (`"owner": 0`, `"owner": 2`),
    (`"shooter": 1`, `"shooter": 1, "idle_seats": 1`),
    (`"port"`, `"jelly"`),
    (`"tail": "shoe"`, `"tail": "port"`),
    (`"tail": "shoe"`, `"tail": "fly"`),
    ("[[2], [3]]", "[[3], [3]]"),
    ("[[2], [3]]", "[[1], [3]]"),
    ("[[2], [3]]", "[[4], [3]]"),
    ("[[2], [3]]", "[[2, 3], []]"),
    (`"shooter": 1`, `"shooter": 2`),
    (`"aiming"`, `"sliding"`),
    (`"aiming"`, `"over"`),
    (`{"name": "Red"}`, `{"name": "Red"}, {"name": "Green"}`),
    ("[[3, 4]]", "[[3]]"),
    ("[[3, 4]]", "[[3, 4], [3, 4], [3, 4], [3, 4]]"),
    ("[[3, 4]]", "[[3, 9223372036854775807]]"),
    (`"radius": 36.0`, `"radius": 0.0`),
    (`"radius": 36.0`, `"radius": 36.0, "velocity": {"y": 1e300}`),
    ("646.0", "-1e300"),
    ("180.0", "1e300"),
  )
  expect sample.contains(good) and from_text(sample.replace(good, bad)) is none
}

test "asking for the next round too early leaves the wanted compound as it is" {
  var game = from_text(sample) else panic("the sample couldn't be read")
  game.start_next_round(Map())
  expect game == from_text(sample)
}
