// The drag that's under way on the table, if there is one.
import browser
import ./aiming
import ./screen
import ./shown
import ./sling { Pointer, Sling }
import ./vector { Vector }

data Drag { first_press: PointerEvent, sling: Sling }

var drag: Drag? = none
var fingers = Set<Int>()  // The ids of all that are on the table, whether or not they pull.

pub live sling = @drag?.sling

pub fn press(event: PointerEvent) {
  if event.touch {
    // A lift isn't always reported, but the browser knows when no other finger is down.
    if browser.event_of(event.handle)?.as<browser.PointerEvent>()?.is_primary == true {
      @fingers.clear()
    }

    @fingers.add(event.id)
    if @fingers.size > 1 {
      if @drag?.first_press.touch == true { cancel() }
      return
    }
  }

  if not aiming.can_aim or event.button != 0 or @drag is not none { return }
  pointer: Pointer = if event.touch { :finger(screen.pixel_length(event)) } else { :mouse }
  @drag = Drag { first_press: event, sling: Sling(pointer, aiming.shot, point_of(event, event)) }
  move(event)
}

// A finger is followed on the screen, so a table that scrolls under it doesn't make a pull.
fn point_of(event: PointerEvent, first_press: PointerEvent) -> Vector {
  if not event.touch { return screen.table_point(event) }
  screen.table_point(PointerEvent {
    ..first_press,
    x: first_press.x + event.client_x - first_press.client_x,
    y: first_press.y + event.client_y - first_press.client_y,
  })
}

pub fn move(event: PointerEvent) {
  var held = @drag else return
  if event.id != held.first_press.id { return }
  held.sling.move_to(point_of(event, held.first_press))
  aiming.aim_like(held.sling.aimed_shot())
  @drag = held
}

pub fn release(event: PointerEvent) {
  _ = @fingers.swap_remove(event.id)
  if @drag?.first_press.id != event.id { return }
  move(event)
  if @drag.take()?.sling.is_taut() == true { aiming.slide() }
}

pub fn interrupt(event: PointerEvent) {
  _ = @fingers.swap_remove(event.id)
  cancel()
}

pub fn cancel() { @drag = none }

// A drag mustn't outlast its turn, or the way that the table lay when it began. Nor is a release
// always reported once another window has the focus.
task cancel_stale_drag {
  restart on aiming.can_aim, shown.table_count, screen.is_tall

  loop {
    cancel()
    await Window.wait_for(["blur"])
  }
}
