// The drag that's under way on the table, if there is one.
import browser
import ./aiming
import ./screen
import ./shown
import ./sling { Sling }
import ./vector { Vector }

pub var sling: Sling? = none
var pressed = PointerEvent {}  // The press that began it.
var fingers = Set<Int>()       // The ids of all that are on the table, whether or not they pull.

pub fn press(event: PointerEvent) {
  if event.touch {
    // A lift isn't always reported, but the browser knows when no other finger is down.
    if browser.event_of(event.handle)?.as<browser.PointerEvent>()?.is_primary == true {
      @fingers.clear()
    }

    @fingers.add(event.id)
    if @fingers.size > 1 {
      if @pressed.touch { cancel() }
      return
    }
  }

  if not aiming.can_aim or event.button != 0 or @sling is not none { return }
  @pressed = event
  @sling = Sling(
    if event.touch { :finger(screen.pixel_length(event)) } else { :mouse },
    aiming.shot,
    point_of(event),
  )
  move(event)
}

// A finger is followed on the screen, so a table that scrolls under it doesn't make a pull.
fn point_of(event: PointerEvent) -> Vector {
  if not event.touch { return screen.table_point(event) }
  screen.table_point(PointerEvent {
    ..@pressed,
    x: @pressed.x + event.client_x - @pressed.client_x,
    y: @pressed.y + event.client_y - @pressed.client_y,
  })
}

pub fn move(event: PointerEvent) {
  if event.id != @pressed.id { return }
  point = point_of(event)
  if edit @sling is some(held) { held.move_to(point) }
  if @sling is some(held) { aiming.aim_like(held.aimed_shot()) }
}

pub fn release(event: PointerEvent) {
  _ = @fingers.swap_remove(event.id)
  if event.id != @pressed.id { return }
  move(event)
  held = @sling.take() else return
  if held.is_taut() { aiming.slide() }
}

pub fn interrupt(event: PointerEvent) {
  _ = @fingers.swap_remove(event.id)
  cancel()
}

pub fn cancel() { @sling = none }

// A drag mustn't outlast its turn, or the way that the table lay when it began. Nor is a release
// always reported once another window has the focus.
task cancel_stale_drag {
  restart on aiming.can_aim, shown.table_count, screen.is_tall

  loop {
    cancel()
    await Window.wait_for(["blur"])
  }
}
