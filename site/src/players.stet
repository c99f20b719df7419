// Who is playing.
import json { Json }
import unicode
import ./planner { Skill }

pub table Control | label: Str       | skill: Skill? {
  person          | "Person"         | none
  easy            | "Easy computer"  | Skill.easy
  fair            | "Fair computer"  | Skill.fair
  sharp           | "Sharp computer" | Skill.sharp
}

pub Control is Json

pub data Player { name: Text, control: Control = :person }
pub Player is Json

pub const most_players = 4

pub type Lineup = List<Player> where 2 <= it.size <= most_players

pub const usual_lineup: Lineup = [
  Player { name: "You" },
  Player { name: "Webster", control: :easy },
]

// A player who gives no name goes by their seat's color.
pub const seat_colors: List<Text> = ["Red", "Blue", "Green", "Purple"]

pub fn lineup_from(entered: [Player]) -> Lineup? {
  var lineup = List<Player>()
  for seat, player in entered {
    name = unicode.trim(player.name)
    lineup.push(Player {
      ..player,
      name: if name.is_empty() { try seat_colors.get(seat) } else { name },
    })
  }

  Lineup.of(lineup)
}

// Lineup's type doesn't ask for this, since players who were saved with the same name still load.
pub fn have_different_names(lineup: [Player]) -> Bool {
  claim result == every later in 0..lineup.size {
    every earlier in 0..later {
      unicode.name_key(lineup[earlier].name) != unicode.name_key(lineup[later].name)
    }
  }

  keys = lineup.map(player => unicode.name_key(player.name))
  for later, key in keys {
    if keys[..later].has(key) { return false }
  }

  true
}

expect lineup_from([Player { name: " Ada " }, Player { name: " " }])
  == [Player { name: "Ada" }, Player { name: "Blue" }]

expect lineup_from([Player { name: "Ada" }]) is none
