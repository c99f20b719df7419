// What the page draws of a game or of a daily attempt, which is the same for both.
import ./players { Lineup }
import ./round { Round }
import ./wanted { Wanted }

pub data Scene { lineup: Lineup, round: Round, last_shot: Text, wanted: Wanted? }
