const sun = 0
const flower = 1
const light = 2
const pot = 3

fn garden() -> Couplings {
  Couplings { words: ["sun", "flower", "light", "pot"], bonds: [] }
}

fn compounds_of(couplings: Couplings) -> List<Text> {
  couplings.bonds.map(bond => "{couplings.spelling(bond)} {bond.owner}")
}

test "partners couple in the list's order, whichever of them strikes" {
  var couplings = garden()
  _ = couplings.meet(flower, sun, :soft, 1)
  expect compounds_of(couplings) == ["sunflower 1"]
  expect couplings.partner_of(sun) == flower and couplings.partner_of(flower) == sun
  expect couplings.partner_of(pot) is none
}

test "words that make no entry don't couple" (force: Force) {
  var couplings = garden()
  expect couplings.meet(sun, pot, force, 0) is none
  expect couplings.bonds.is_empty()
}

test "only a hard hit turns a rival's sunflower into your flowerpot" {
  var couplings = garden()
  _ = couplings.meet(sun, flower, :soft, 0)
  _ = couplings.meet(pot, flower, :soft, 1)
  expect compounds_of(couplings) == ["sunflower 0"]
  _ = couplings.meet(pot, flower, :hard, 1)
  expect compounds_of(couplings) == ["flowerpot 1"]
  expect couplings.is_loose(sun)
}

test "a compound that's split and formed again belongs to whoever formed it last" {
  var couplings = garden()
  _ = couplings.meet(sun, flower, :soft, 0)
  _ = couplings.meet(pot, sun, :hard, 1)
  expect couplings.bonds.is_empty()
  _ = couplings.meet(sun, flower, :soft, 1)
  expect compounds_of(couplings) == ["sunflower 1"]
}

test "when two compounds crash, both split" {
  var couplings = garden()
  _ = couplings.meet(sun, light, :soft, 0)
  _ = couplings.meet(flower, pot, :soft, 1)
  _ = couplings.meet(light, pot, :hard, 0)
  expect couplings.bonds.is_empty()
}

test "where both orders are listed, the striker's word leads" {
  for (striker, expected) in [(0, "houseboat 0"), (1, "boathouse 0")] {
    var couplings = Couplings { words: ["house", "boat"], bonds: [] }
    _ = couplings.meet(striker, 1 - striker, :soft, 0)
    expect compounds_of(couplings) == [expected]
  }
}
