// Which touches play a shot. Every distance on a Phone is in screen pixels.
import random
import test_tabs { BrowserTab, css, open_blank_tab, wait }
import ./dragging { nothing_was_played, point }
import ./helpers { hand_of, open_game, place_of, pucks_held }

with test_tabs

// The table as it lies on a screen.
data Phone { tab: BrowserTab, width: F64, height: F64 }

fn open_phone(size: (Int, Int), address: Str = "/?daily=2027-03-01") -> Phone {
  tab = open_blank_tab()
  tab.add_touch_screen()
  tab.resize(size.0, size.1)
  tab.store(:local, "sound", "false")
  tab.visit(address)
  tab.set_frame_rate(10)
  box = tab.bounding_box(css("#table"))
  Phone { tab, width: box.width, height: box.height }
}

// A place in the drawing, as fractions of its length from the players' end and of its width from
// their left.
type Place = (F64, F64)

const middle: Place = (0.5, 0.5)
const on_the_puck: Place = (192.0 / 1190.0, 0.5)
const behind_the_line: Place = (0.2, 0.2)

fn Phone.point(self, from: Place, back: F64, right: F64) -> (F64, F64) {
  if @height > @width {
    ((from.1 * @width).round() + right, ((1.0 - from.0) * @height).round() + back)
  } else {
    ((from.0 * @width).round() - back, (from.1 * @height).round() + right)
  }
}

fn Phone.touch(self, place: Place, finger: Int = 1) {
  (x, y) = @point(place, 0.0, 0.0)
  @tab.finger_down(css(".frame"), x, y, finger: finger)
}

fn Phone.move(self, from: Place, back: F64, right: F64, finger: Int = 1) {
  (x, y) = @point(from, back, right)
  @tab.finger_move(css(".frame"), x, y, finger: finger)
}

fn Phone.swipe(self, from: Place, back: F64, right: F64) {
  @touch(from)
  @move(from, back, right)
  @tab.finger_up()
}

fn Phone.shots_played(self) -> Int { 8 - hand_of(@tab).size }
fn Phone.readings(self) -> List<Text> { @tab.texts(css(".controls b")) }

test "a tap that slips 15 pixels only moves the puck" {
  set_time_limit(120s)
  phone = open_phone(each((568, 320), (360, 640), (390, 844)))
  phone.swipe(behind_the_line, 15.0, 0.0)
  expect phone.shots_played() == 0

  // The tap is a fifth of the way across a drawing that's 524 wide, with a rail of 22.
  expect place_of(phone.tab, ".ready .puck").1.is_near(82.8, 4.0)
}

test "spreading two fingers plays nothing, whichever lifts first" {
  set_time_limit(120s)
  phone = open_phone((390, 844))
  near = (0.45, 0.5)
  far = (0.55, 0.5)
  for (pulling, pushing) in [(1, 2), (2, 1)] {
    for lifted in [[1, 2], [2, 1]] {
      for finger in 1..=2 {
        phone.touch(if finger == pulling { near } else { far }, finger: finger)
      }

      phone.move(near, 60.0, 0.0, finger: pulling)
      phone.move(far, -60.0, 0.0, finger: pushing)
      for finger in lifted { phone.tab.finger_up(finger: finger) }
      expect phone.shots_played() == 0
    }
  }
}

test "a swipe across the table plays nothing" {
  set_time_limit(120s)
  phone = open_phone((844, 390))
  for from in [(0.5, 0.8), (0.2, 0.8)] {
    for back in [10.0, 20.0, 30.0] {
      phone.swipe(from, back, -120.0)
      expect phone.shots_played() == 0
    }
  }
}

test "a pull of 17 pixels is soft, one of 100 is hard, and one to the side aims" {
  set_time_limit(120s)
  phone = open_phone((568, 320))
  for played, (back, right, aim, powers) in [
    (17.0, 0.0, "straight", (1, 4)), (100.0, 0.0, "straight", (100, 100)),
    (40.0, 40.0, "45.0° left", (1, 100)),
  ] {
    phone.touch(middle)
    phone.move(middle, back, right)
    power = phone.tab.value("Power").to_int() else panic("the power isn't a number")
    expect phone.readings()[1] == aim and powers.0 <= power <= powers.1
    phone.tab.finger_up()
    expect phone.shots_played() == played + 1
    wait(5s)
  }
}

test "a finger can carry the puck and then pull it as hard as 100, without leaving the table" {
  set_time_limit(120s)
  phone = open_phone(each((568, 320), (360, 640)))
  length = max(phone.width, phone.height)
  phone.touch(on_the_puck)
  phone.move(on_the_puck, 0.0, length * 156.0 / 1190.0)
  phone.move(on_the_puck, length * 189.0 / 1190.0, length * 156.0 / 1190.0)
  expect phone.readings() == ["90", "straight", "100%"]
  phone.tab.finger_up()
  expect phone.shots_played() == 1
}

test "a finger that's resting beside the table doesn't stop another from shooting" {
  set_time_limit(120s)
  phone = open_phone((390, 844))
  phone.tab.finger_down(css(".player.seat-0"), 10.0, 10.0, finger: 2)
  phone.swipe(middle, 60.0, 0.0)
  expect phone.shots_played() == 1
}

test "a table that scrolls under a still finger makes no pull" {
  set_time_limit(120s)
  phone = open_phone((390, 844))
  top = phone.tab.bounding_box(css("#table")).y
  phone.touch(middle)
  phone.tab.focus("Slide")
  expect phone.tab.bounding_box(css("#table")).y < top - 30.0
  phone.tab.finger_up()
  expect phone.shots_played() == 0
}

fn Phone.start_again(self) {
  @tab.store(:local, "game", none)
  @tab.reload()
}

// Tan 70° is 2.747, so the limit at 17 back is between 46 and 47, and at 30 between 82 and 83.
const near_the_limits = [
  (16.0, 0.0), (17.0, 0.0), (16.0, 40.0), (17.0, 46.0), (17.0, 47.0), (30.0, -82.0), (30.0, -83.0),
]

test "a straight swipe shoots exactly if it ends over 16 pixels back and within 70°" {
  set_time_limit(120s)
  (size, from) = (each((568, 320), (360, 640), (1280, 800)), each(middle, on_the_puck))
  phone = open_phone(size, address: "/?seed=7")
  var rng = random.new(size.0)
  drawn = List.filled_by(12, _ => (F64(rng.between(-20, 50)), F64(rng.between(-100, 100))))
  for (back, right) in drawn + near_the_limits {
    phone.swipe(from, back, right)
    is_shot = back > 16.0 and right.abs().atan2(back).to_degrees() <= 70.0
    expect (back, right, pucks_held(phone.tab)) == (back, right, 12 - Int(is_shot))
    if is_shot { phone.start_again() }
  }
}

// Each step lifts one of three fingers, or puts it down and pulls it well back.
test "a finger shoots exactly if it had the table to itself from first to last" {
  set_time_limit(120s)
  phone = open_phone((390, 844), address: "/?seed=7")
  var rng = random.new(each(1, 2)), down = Set<Int>(), is_alone = false, shots = 0
  for _ in 0..50 {
    // Lifting is the likelier, or the table would seldom be clear.
    choices = [1, 2, 3].flat_map(it => List.filled(if down.has(it) { 2 } else { 1 }, it))
    finger = choices[rng.below(choices.size)]
    if down.has(finger) {
      phone.tab.finger_up(finger: finger)
      _ = down.swap_remove(finger)
      expect pucks_held(phone.tab) == 12 - Int(is_alone)
      if is_alone {
        shots += 1
        phone.start_again()
      }
    } else {
      is_alone = down.is_empty()
      down.add(finger)

      // The third ends up off the table.
      from = (0.5, 0.25 * F64(finger))
      phone.touch(from, finger: finger)
      phone.move(from, 80.0, if finger == 3 { 90.0 } else { 0.0 }, finger: finger)
    }
  }

  expect shots > 0
}

test "a second finger gives up a pull, and an interrupted touch is no shot" {
  tab = open_game()
  tab.finger_down(css("#table"), 600.0, 100.0)
  tab.finger_move(css("#table"), 300.0, 100.0)
  expect tab.texts(css(".controls b")) == ["50", "straight", "100%"]
  expect tab.count(css(".band")) == 1
  if each(true, false) {
    tab.cancel_touch()
  } else {
    tab.finger_down(css("#table"), 100.0, 50.0, finger: 2)
    expect tab.count(css(".band")) == 0
    tab.finger_up(finger: 2)
    tab.finger_move(css("#table"), 200.0, 100.0)
    tab.finger_up()
  }

  expect nothing_was_played(tab)
}

// This is about 8 pixels back, and 83° from straight back.
test "a finger's limits aren't the mouse's, and fingers don't give up its pull" {
  tab = open_game()
  tab.resize(568, 320)
  point(tab, 600.0, 300.0)
  tab.pointer_down()
  point(tab, 580.0, 140.0)
  for finger in 1..=2 {
    tab.finger_down(css("#table"), 400.0 * F64(finger), 100.0, finger: finger)
  }

  expect tab.texts(css(".controls b")) == ["50", "60.0° right", "85%"]
  tab.pointer_up()
  expect tab.count(css(".hand button")) == 5
}
