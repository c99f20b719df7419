// Who is playing.
pub data Player { name: Text }

pub type Lineup = List<Player> where 2 <= it.size <= 4

pub const usual_lineup: Lineup = [Player { name: "Red" }, Player { name: "Blue" }]
