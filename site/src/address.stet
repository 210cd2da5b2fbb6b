// What the page's address says: a night, and perhaps a sign that a friend has sent.
import router
import ./link { Link }
import ./night { NightNumber }

pub fn link_to(number: Int) -> Href { "?night={number}" }

pub fn night_in_address() -> NightNumber? { NightNumber.of(try router.query("night")?.to_int()) }

pub fn link_in_address() -> Link? {
  (word, hang, route) = (router.query("word"), router.query("hang"), router.query("route"))
  if word is none and hang is none and route is none { return none }
  Link { word: word else "", hang: hang else "", route: route else "" }
}
