// Short phrases that several parts of the page use. The news of a shot is in report.stet.
import ./shot { Angle }

pub fn listed(items: [Text]) -> Text {
  last = items.last() else return ""
  if items.size == 1 { last } else { "{items[..items.size - 1].join(", ")} and {last}" }
}

// It's in the past tense, as the news is, so that it suits a player who's called You.
pub fn verdict(winners: [Text]) -> Text {
  "{listed(winners)} {if winners.size == 1 { "won!" } else { "tied!" }}"
}

pub fn aim(angle: Angle) -> Text {
  if angle == 0 { return "straight" }
  "{(F64(angle.abs()) / 10.0).to_fixed(1)}° {if angle < 0 { "left" } else { "right" }}"
}

expect verdict(["You"]) == "You won!"
expect verdict(["Ada", "Bo", "Cy"]) == "Ada, Bo and Cy tied!"
