// The drag that's under way on the table, if there is one.
import ./game
import ./screen
import ./sling { Sling }

pub var sling: Sling? = none
var pointer_id = 0

pub fn press(event: PointerEvent) {
  if not game.can_aim or event.button != 0 or @sling is not none { return }
  @pointer_id = event.id
  @sling = Sling(game.shot, screen.table_point(event))
  move(event)
}

pub fn move(event: PointerEvent) {
  if event.id != @pointer_id { return }
  if edit @sling is some(held) { held.move_to(screen.table_point(event)) }
  if @sling is some(held) { game.aim_like(held.aimed_shot()) }
}

pub fn release(event: PointerEvent) {
  if event.id != @pointer_id { return }
  move(event)
  held = @sling.take() else return
  if held.is_taut() { game.slide() }
}

pub fn cancel() { @sling = none }

// A drag mustn't outlast its turn, or the way that the table lay when it began. Nor is a release
// always reported once another window has the focus.
task cancel_stale_drag {
  restart on game.can_aim, game.tables_shown, screen.is_tall

  loop {
    cancel()
    await Window.wait_for(["blur"])
  }
}
