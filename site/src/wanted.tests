import ./helpers { all_but }
import ./vector { Vector }

const dealt = Couplings([
  Compound { head: "sun", tail: "flower" },
  Compound { head: "house", tail: "boat" },
  Compound { head: "tea", tail: "pot" },
])

fn chosen_for(counts: Counts) -> Text? { choose(dealt, counts)?.entry().spelling() }

test "a compound is wanted only if the book lacks it and both its halves are in the round" {
  for lacked in ["sunflower", "flowerpot", "houseboat", "boathouse", "teahouse"] {
    expect chosen_for(all_but([lacked, "sunlight", "lighthouse", "airdrop"])) == lacked
  }

  expect chosen_for(all_but(["sunlight", "lighthouse", "airdrop"])) is none
  expect chosen_for(all_but([])) is none
}

test "a count of 0 isn't a count, and a word that has left the list makes no difference" {
  var counts = all_but([])
  counts["upstand"] = 3
  counts["teapot"] = 0
  expect chosen_for(counts) == "teapot"
}

test "a compound that was dealt whole is preferred, and counting others doesn't change the choice" {
  expect chosen_for(Map()) == "sunflower"
  expect chosen_for(all_but(["boathouse", "teahouse", "teapot"])) == "teapot"
  expect chosen_for(all_but(["sunflower", "teapot"])) == "sunflower"
  expect chosen_for(all_but(["boathouse", "flowerpot", "teahouse"])) == "teahouse"
}

test "it's found only by coupling its own halves in its own order, and then stays found" {
  var wanted = choose(dealt, all_but(["houseboat"])) else panic("houseboat is in the round")
  (houseboat, at) = (Bond { head: 1, tail: 4, owner: 0 }, Vector {})
  wanted.watch(dealt.words, [Event.coupled(Bond { head: 4, tail: 1, owner: 0 }, at)])
  wanted.watch(dealt.words, [Event.knock(1, 4, 900.0), Event.split(houseboat, at)])
  expect not wanted.is_found
  wanted.watch(dealt.words, [Event.coupled(houseboat, at), Event.split(houseboat, at)])
  expect wanted.is_found
  wanted.watch(dealt.words, [])
  expect wanted.is_found
}
