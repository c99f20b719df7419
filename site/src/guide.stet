// What's drawn while a shot is lined up: the puck, its path, and hints about its partners.
import ./aiming
import ./daily
import ./dragging
import ./forecast { Prospect, forecast }
import ./layout
import ./preferences
import ./pucks
import ./screen
import ./shown

// This goes under the pucks.
pub view Halos() {
  if not preferences.shows_hints or not aiming.can_aim { return }
  for partner in shown.board.partners_for(aiming.shot.puck) {
    disc = shown.board.disc(partner)
    <circle
      class="halo"
      data-around={shown.board.word(partner)}
      cx={disc.position.x}
      cy={disc.position.y}
      r={disc.radius + 7.0}
    />
  }
}

pub view Guide() {
  live word = shown.board.word(aiming.shot.puck)
  live radius = layout.radius_for(@word)
  live expected = forecast(shown.board, aiming.shot)
  live end = @expected.path.last() else panic("a path has at least its start")

  <g class="guide seat-{shown.shooter}">
    <polyline points={@expected.path.map(point => "{point.x},{point.y}").join(" ")}/>
    <g class="ghost" transform={screen.upright_at(@end)}><circle r={@radius}/></g>
    if is_first_shot() { <PullHint/> }
    <g class="ready">
      <pucks.Puck piece={pucks.piece_at(@word, aiming.shot.start())}/>
    </g>
    if preferences.shows_hints and caption(@expected.prospect) is some(words) {
      <g class="caption" transform={screen.upright_at(screen.room_for_label(@end))}>
        <text>{words}</text>
      </g>
    }
  </g>
}

fn is_first_shot() -> Bool {
  aiming.can_aim
    and (daily.is_open or shown.contest.round_number() == 1)
    and shown.last_shot.is_empty()
    and dragging.sling is none
}

// Arrows that run backward from the puck, to show the gesture.
view PullHint() {
  live start = aiming.shot.start()

  <g class="pull-hint" transform="translate({@start.x} {@start.y})">
    for x in [-62, -90, -118] { <path d="M {x} -17 l -15 17 l 15 17"/> }
  </g>
}

table caption(prospect: Prospect) -> Text? {
  :couples(formed)   => formed
  :steals(_, formed) => "{formed}!"
  :splits(_)         => "split!"
  :falls_short       => "too short"
  :falls_off         => "too far"
  :stops or :bounces => none
}
