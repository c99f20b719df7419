// What the page's address asks for, and the moves from one address to another.
import router
import time { Date }
import web

// How many times the page has come to an address since it loaded. Back and Forward count even if
// they lead to the same one, and correcting an address in place doesn't.
pub var moves = 0

task follow_history {
  loop {
    await Window.wait_for(["popstate"])
    @moves += 1
  }
}

// A browser may keep a page alive once it's been left, and bring it up again at Back or Forward.
task follow_return {
  loop {
    await Window.wait_for(["pagehide"])
    await Window.wait_for(["pageshow"])
    @moves += 1
  }
}

// An address such as "?seed=7" deals the same words each time, for friends to compare scores.
pub fn seed() -> Int? {
  if daily() is none { router.query("seed")?.to_int() } else { none }
}

pub fn daily() -> Text? { router.query("daily") }

fn plain() -> Href { Href.on_this_site(router.url.cut('#').0.cut('?').0) else "/" }

pub fn of_table(date: Date) -> Href { web.with_query_param(plain(), "daily", "{date}") }

fn go_to(place: Href) {
  router.push(place)
  @moves += 1
}

pub fn go_to_game() { go_to(plain()) }

pub fn go_to_table(date: Date) {
  if daily() != "{date}" { go_to(of_table(date)) }
}

pub fn correct_to_table(date: Date) { router.replace(of_table(date)) }

pub fn drop_seed_and_date() {
  if router.query("seed") is none and daily() is none { return }
  here = Href.on_this_site(router.url) else "/"
  router.replace(web.with_query_param(web.with_query_param(here, "seed", none), "daily", none))
}
