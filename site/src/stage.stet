// The table and everything that's drawn on it.
import ./aiming
import ./dragging
import ./effects { Effects }
import ./guide { Guide, Halos }
import ./pucks
import ./results { Results }
import ./screen
import ./shown
import ./surface { Surface }

pub view Stage() {
  <div class="stage">
    <div class="frame">
      <svg
        id="table"
        viewBox={screen.view_box}
        role="img"
        aria-label="The table"
        class.can-aim={aiming.can_aim}
        class.is-held={dragging.sling is not none}
        on.pointerdown={dragging.press(event)}
        on.pointermove={dragging.move(event)}
        on.pointerup={dragging.release(event)}
        on.pointercancel={dragging.interrupt(event)}
      >
        <pucks.Finishes/>
        <g transform={screen.table_transform}>
          <Surface/>
          if shown.stage == :aiming { <Halos/> }
          <pucks.Pucks board={shown.board}/>
          <Band/>
          if shown.stage == :aiming { <Guide/> }
          <Effects/>
        </g>
      </svg>
      if shown.stage == :over { <Results/> }
    </div>
  </div>
}

view Band() {
  sling = dragging.sling else return

  if not sling.is_taut() { return }

  (anchor, hand) = sling.band()

  <g class="band seat-{shown.shooter}">
    <line x1={anchor.x} y1={anchor.y} x2={hand.x} y2={hand.y}/>
    <g transform={screen.upright_at(hand)}>
      <circle r="21"/>
      <text>"{aiming.shot.power}"</text>
    </g>
  </g>
}
