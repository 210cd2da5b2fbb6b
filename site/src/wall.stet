// Which sign is on the wall, and whether it has been lit before.
import ./address { night_in_address }
import ./album { Entry }
import ./alphabet { Word }
import ./night { Night, NightNumber }
import ./notation { Route, replay, route_of }
import ./offer { Offer }
import ./saves
import ./sign { Height, Sign }
import ./verdict { judge }

// A sign apart from its route, and the night that it's for.
data Arrangement { night: NightNumber, word: Word, heights: List<Height> }

pub var night = Night(night_in_address() else saves.album.latest_night())

// Each of tonight's words keeps its letters where they were left.
pub var drafts = opening_drafts(@night)
pub var chosen = opening_choice(@night)

// The sign that a link brought, for as long as its tubes are shown in place of any others.
var from_link: Sign? = none

// All that has been lit here, or seen lit in the album, since the page loaded, and the latest route
// that was laid by hand for each. The album alone won't do, since it has one sign for each word.
var ever_lit = Set.of(saves.album.entries.filter(entry => entry.is_lit).map(arrangement_in))
var own_routes = Map<Arrangement, Route>()

// For each of tonight's words, the best sign that was lit or that showed it to be hopeless.
pub live album_signs =
  @night.choices.map(choice => saves.album.find(@night.number, choice.word)?.sign())

live draft = @drafts[@chosen]
live arrangement = arrangement_of(@night.number, @draft)

pub live sign = pick_sign(@draft, @from_link, @own_routes.get(@arrangement), @album_signs[@chosen])
pub live was_lit = @ever_lit.has(@arrangement)
pub live verdict = judge(@night, @night.choices[@chosen], @sign)

// The page tests check these after every event.
tested claim @drafts.map(it => it.word) == @night.choices.map(choice => choice.word)
tested claim if @from_link is some(sent) { sent.word == @draft.word }

// The letters always hang as in the draft. The tubes are the first of these that fits them.
fn pick_sign(draft: Sign, from_link: Sign?, own_route: Route?, in_album: Sign?) -> Sign {
  // 1. A link's.
  if from_link is some(sent) and sent.heights == draft.heights { return sent }

  // 2. The player's own, whether or not the album took it.
  if own_route is some(route) and replay(draft, route)?.finished() is some(bent) { return bent }

  // 3. The album's, which may be a friend's.
  if in_album is some(kept) and kept.heights == draft.heights { return kept }

  // 4. The draft's. They're the bender's, unless it came from the album and hasn't been moved.
  draft
}

fn opening_drafts(for_night: Night) -> List<Sign> {
  for_night.choices.map(choice => saves.opening_sign(for_night.number, choice.word))
}

// The word that was lit most recently, or else the first.
fn opening_choice(for_night: Night) -> Size {
  latest =
    saves.album.entries.last_where(it => it.is_lit and it.night == for_night.number) else return 0
  for_night.choices.find_where(choice => choice.word == latest.word) else 0
}

// Only tonight's words have one.
pub fn draft_of(number: NightNumber, word: Str) -> Sign? {
  if number == @night.number { @drafts.first_where(it => it.word == word) } else { none }
}

pub fn turn_to_night(number: NightNumber) {
  @from_link = none
  @night = Night(number)
  @drafts = opening_drafts(@night)
  @chosen = opening_choice(@night)
}

pub fn turn_to_word(index: Size) {
  @from_link = none
  @chosen = index
}

// A link's tubes outlast this until the letters come to rest, since a drag may yet be undone.
pub fn move_letters(moved: Sign) { @drafts[@chosen] = moved }

pub fn hang_offer(offer: Offer) {
  match offer.source {
    :gallery => {
      @drafts[@chosen] = offer.sign
      @from_link = none
    }
    // The draft gets the bender's tubes, which are what's left when the link's give way.
    :link => {
      @drafts[@chosen] = Sign(offer.sign.word, offer.sign.heights)
      @from_link = offer.sign
    }
  }
}

// Saves the sign in place of any work on its word.
pub fn come_to_rest(is_lit: Bool) {
  saves.save_at_rest(@night.number, @sign, is_lit)
  if @from_link?.heights != @draft.heights { @from_link = none }
}

// The player has just laid this sign's last run.
pub fn hang_hand_bent(bent: Sign) {
  @from_link = none
  remember_lit(bent)
}

pub fn remember_lit(lit: Sign) {
  @ever_lit.add(arrangement_of(@night.number, lit))
  if lit.is_by_hand {
    @own_routes[arrangement_of(@night.number, lit)] = route_of(lit.tubes)
  }
}

pub fn remember_album() {
  for entry in saves.album.entries {
    if not entry.is_lit { continue }
    @ever_lit.add(arrangement_in(entry))
    if entry.route is some(route) { @own_routes[arrangement_in(entry)] = route }
  }
}

fn arrangement_of(night: NightNumber, sign: Sign) -> Arrangement {
  Arrangement { night, word: sign.word, heights: sign.heights }
}

fn arrangement_in(entry: Entry) -> Arrangement {
  Arrangement { night: entry.night, word: entry.word, heights: entry.heights }
}
