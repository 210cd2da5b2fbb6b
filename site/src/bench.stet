// Tonight's order, and the signs that are being worked on for it.
import router
import ./album { Entry, entry_of }
import ./arrival
import ./bender { Aid, hint_for }
import ./bending { Move }
import ./hand
import ./night { Night, NightNumber }
import ./notation { Route, bent_along }
import ./saves
import ./show
import ./sign { Height, Sign }
import ./solo { phrases_for }
import ./verdict { judge }

pub var night = Night(night_in_address() else saves.album.latest_night())

// Each of tonight's words keeps its letters where they were left.
pub var drafts = starting_drafts(@night)
pub var chosen = starting_choice(@night)
pub var aid = Aid.nothing

// The sign that a link brought, for as long as its tubes are shown in place of any others.
var received: Sign? = none

// The letters that are being dragged, and how the word hung before the first of them was.
var held = Set<Size>()
var before_drag = List<Height>()

// Letters that hang as in the album's sign have its route, which may be a friend's.
live hanging = match @finished[@chosen] {
  some(kept) if kept.heights == @drafts[@chosen].heights => kept
  else => @drafts[@chosen]
}

live own_route: Route? = @routes.get(entry_for(@night, @hanging, is_lit: true))

pub live sign = match @received {
  some(sent) if sent.heights == @hanging.heights => sent
  else => bent_along(@hanging, @own_route)
}

pub live verdict = judge(@night, @night.choices[@chosen], @sign)

// For each of tonight's words, the best sign that was lit or that showed it to be hopeless.
pub live finished =
  @night.choices.map(choice => saves.album.find(@night.number, choice.word)?.sign())

pub live lit_count = @finished.count(found => found is some(kept) and @night.accepts(kept))

// Every sign that has been lit here, or seen in the album, since the page loaded. The album alone
// won't do, since it has only one for each word, which a later sign may replace.
var known = Set.of(saves.album.entries.map(without_route))
live was_lit = @known.has(entry_for(@night, @sign, is_lit: true))

// The latest route that was laid by hand, for each of those signs that has one.
var routes = Map<Entry, Route>()

// The page tests check these after every event.
tested claim @drafts.map(draft => draft.word) == @night.choices.map(choice => choice.word)
tested claim if show.power is not :off { @night.accepts(@sign) and @aid is :nothing }
tested claim if show.power is not :off { @was_lit }
tested claim if @received is some(sent) { sent.word == @hanging.word }
tested claim if show.power is :playing { show.phrases == phrases_for(@sign) }
tested claim if @aid is :hint(hint) { hint_for(@sign) == hint }
tested claim if @aid is :tracing(tube) { tube < @sign.tubes.size }

tested claim if hand.work is some(work) {
  work.sign.strokes == @sign.strokes and show.power is :off and @aid is :nothing
}

fn starting_drafts(for_night: Night) -> List<Sign> {
  for_night.choices.map(choice => saves.opening_sign(for_night.number, choice.word))
}

// The word that was lit most recently, or else the first.
fn starting_choice(for_night: Night) -> Size {
  latest = saves.album.entries.last_where(entry => entry.is_lit and entry.night == for_night.number)
    else return 0
  for_night.choices.find_where(choice => choice.word == latest.word) else 0
}

// The address always names the night, so that it can be reloaded or sent to a friend. A sign's link
// is taken out of it, so that it's only opened once.
task follow_address {
  restart on router.url

  (named, link) = (night_in_address(), arrival.link_in_address())
  if named is some(number) { open(number) }
  if named is none or link is not none { router.replace(link_to(@night.number)) }
  if link is some(sent) { arrival.open_link(sent, has_night: named is not none) }
}

// Another tab may light a sign too.
task follow_album {
  restart on saves.album

  for entry in saves.album.entries { remember(entry) }

  // If it has bent this very sign another way, the breath is no longer in the glass.
  if show.power is :playing and show.phrases != phrases_for(@sign) { present() }
}

fn remember(entry: Entry) {
  @known.add(without_route(entry))
  if entry.route is some(route) { @routes[without_route(entry)] = route }
}

fn without_route(entry: Entry) -> Entry { Entry { ..entry, route: none, sent_route: none } }

task present_first_sign { present() }

// If the page is left in the middle of a drag, its letters come to rest there.
task let_go_on_leaving {
  loop {
    await Window.wait_for(["pagehide"])
    let_all_go()
  }
}

pub fn link_to(number: Int) -> Href { "?night={number}" }

fn night_in_address() -> NightNumber? { NightNumber.of(try router.query("night")?.to_int()) }

fn open(number: NightNumber) {
  if number == @night.number { return }
  let_all_go()
  @received = none
  @night = Night(number)
  @drafts = starting_drafts(@night)
  @chosen = starting_choice(@night)
  present()
}

// The count of the work that `revisit` or `receive` would replace, if that takes fewer tubes than
// the entry.
pub fn better_work(entry: Entry) -> Int? {
  on_bench = copy @drafts.first_where(draft => entry.is_for(@night.number, draft.word))
  entry.beaten_by(saves.work_at_stake(entry.night, entry.word, on_bench))
}

// Puts a sign from the album back on the wall, in place of any work on its word.
pub fn revisit(entry: Entry) {
  if entry.night != @night.number { router.push(link_to(entry.night)) }
  open(entry.night)
  if not choose_word(entry.word) { return }
  @drafts[@chosen] = entry.sign()
  @received = none
  come_to_rest(is_lit: true)
  present()
}

// Puts a link's sign for tonight on the wall, in place of any work on its word.
pub fn receive(entry: Entry) {
  if not choose_word(entry.word) { return }
  @drafts[@chosen] = Sign(entry.word, entry.heights)
  @received = entry.sign()
  come_to_rest(is_lit: @was_lit)
  present()
}

// Saves the sign on the wall in place of any work on its word. A link's tubes and any unfinished
// bending only last while the letters rest at their heights.
fn come_to_rest(is_lit: Bool) {
  saves.save_at_rest(@night.number, @sign, is_lit)
  if @received?.heights != @sign.heights { @received = none }
}

// Returns false if the word isn't on tonight's list.
pub fn choose_word(word: Str) -> Bool {
  choose(@night.choices.find_where(choice => choice.word == word) else return false)
  true
}

pub fn choose(index: Size) {
  if index == @chosen { return }
  let_all_go()
  @received = none
  @chosen = index
  present()
}

// Shows the chosen sign with nothing pointed out. It's still on if it has been lit before.
fn present() {
  hand.put_down()
  @aid = :nothing
  if @was_lit and @night.accepts(@sign) { show.switch_on() } else { show.switch_off() }
}

fn may_light_or_bend(offered: Sign) -> Bool { hand.work is none and @night.accepts(offered) }

// The sign is saved first, so that leaving in the middle of the solo loses nothing.
pub fn light() {
  // Lighting saves to the album and ends its own sketch, and does nothing else to what's saved.
  claim never uses Storage.set except [saves.write_entry, saves.delete_sketch_at_these_heights]

  offered = @sign
  if not may_light_or_bend(offered) { return }
  @aid = :nothing
  remember(entry_of(@night.number, offered, is_lit: true))
  saves.save_lit(@night.number, offered)
  show.play(offered)
}

// Returns false if the sign can't be bent, or already is being.
pub fn begin_bending() -> Bool {
  if not may_light_or_bend(@sign) { return false }
  let_all_go()
  point_out(:nothing)
  hand.begin(@night.number, @sign)
  true
}

pub fn leave_bending() { present() }

// The last run lights the sign.
pub fn bend(move: Move) {
  bent = hand.make(move) else return saves.save_heights_being_bent(@night.number, @sign)
  hand.put_down()
  if not may_light_or_bend(bent) { return }
  @received = none
  remember(entry_of(@night.number, bent, is_lit: true))
  saves.save_hand_bent(@night.number, bent)
  show.play(bent)
}

pub fn ask_for_hint() {
  if hint_for(@sign) is some(hint) { point_out(:hint(hint)) }
}

pub fn toggle_tracing(tube: Size) {
  if @aid == :tracing(tube) { present() } else { point_out(:tracing(tube)) }
}

fn point_out(wanted: Aid) {
  @aid = wanted
  show.switch_off()
}

pub fn slide(index: Size, height: Int) { hang(@sign.with_letter_at(index, height)) }

pub fn take_hold(index: Size) {
  if @held.is_empty() { @before_drag = @sign.heights }
  @held.add(index)
}

pub fn let_go(index: Size) {
  if @held.size == 1 and @held.has(index) { let_all_go() } else { @held.swap_remove(index) }
}

// Taking the rails away lets go too. A key can light the sign while its letter is still held.
fn let_all_go() {
  if not @held.is_empty() and @sign.heights != @before_drag {
    come_to_rest(is_lit: show.power is not :off)
  }

  @held.clear()
}

// Unlike a slide back by hand, this mends the glass. If no letter ever moved, a solo plays on.
pub fn undo_drag(index: Size, height: Int) {
  slide(index, height)
  let_go(index)
  if @was_lit and show.power is :off { present() }
}

pub fn nudge(index: Size, notches: Int) { slide(index, @sign.heights[index] + notches) }

pub fn level() { hang(Sign.level(@sign.word)) }

// Moving a letter breaks the glass, so the light goes out.
fn hang(moved: Sign) {
  if hand.work is not none or moved.heights == @sign.heights { return }
  @drafts[@chosen] = moved

  // A drag may yet be undone, so it isn't saved until it's let go.
  if @held.is_empty() { come_to_rest(is_lit: false) }
  show.switch_off()

  // A hint may take several nudges to follow, so it stays for as long as it's still the next step.
  if not (@aid is :hint(hint) and hint_for(moved) == hint) { @aid = :nothing }
  if @verdict is :hopeless {
    saves.save_crossed_off(@night.number, @sign, if @held.is_empty() { none } else { @before_drag })
  }
}

fn entry_for(for_night: Night, hung: Sign, is_lit: Bool) -> Entry {
  Entry { night: for_night.number, word: hung.word, heights: hung.heights, is_lit }
}
