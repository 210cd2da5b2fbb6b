// Opens the link that a friend has sent.
import router
import widgets/toasts
import ./bench
import ./link { Link }
import ./stage

pub fn link_in_address() -> Link? {
  (word, hang, route) = (router.query("word"), router.query("hang"), router.query("route"))
  if word is none and hang is none and route is none { return none }
  Link { word: word else "", hang: hang else "", route: route else "" }
}

// The link's night is already open, if it names one.
pub action open_link(link: Link, has_night: Bool) {
  sign = (if has_night { link.sign(bench.night) } else { none }) else {
    toasts.show("The link’s sign can’t be shown.", kind: :warning, duration: 0s)
    return
  }

  bench.receive(sign)
  stage.bring_into_sight()
}
