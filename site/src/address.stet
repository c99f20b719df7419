// What the page's address asks for, and the moves from one address to another.
import router
import time { Date }
import web

// An address such as "?seed=7" deals the same words each time, for friends to compare scores.
pub fn seed() -> Int? {
  if daily() is none { router.query("seed")?.to_int() } else { none }
}

pub fn daily() -> Text? { router.query("daily") }

fn plain() -> Href { Href.on_this_site(router.url.cut('#').0.cut('?').0) else "/" }

pub fn of_table(date: Date) -> Href { web.with_query_param(plain(), "daily", "{date}") }

pub fn go_to_game() { router.push(plain()) }

pub fn go_to_table(date: Date) {
  if daily() != "{date}" { router.push(of_table(date)) }
}

pub fn correct_to_table(date: Date) { router.replace(of_table(date)) }

pub fn drop_seed_and_date() {
  if router.query("seed") is none and daily() is none { return }
  here = Href.on_this_site(router.url) else "/"
  router.replace(web.with_query_param(web.with_query_param(here, "seed", none), "daily", none))
}
