# One Tube of Neon

A jazz club wants a new sign each night, and the glass bender has only two or three tubes. Pick one of the night's words and slide its letters up or down. Where two loose ends meet, two tubes become one. Once the sign is within the budget, the saxophone's breath runs through the glass and lights it, to a tune that follows its shape.

- **Slide a letter** by dragging it, by the arrows at the ends of its rail, or by the arrow keys. Escape, or an interrupted touch, undoes a drag.
- **Choose well.** Four of each night's eight words can meet the budget, and often one needs only a single tube. A word is crossed off once you've found its best and that's still too many.
- **Press a tube in the rack** to trace it. **Hint** shows a letter to move, and **Peek** shows the sign that set the budget.
- **Bend it** lets you find the route yourself. Drag along the glass, or press a joint, a run or its arrow. By keyboard, B begins, the arrows or Tab pick a move, Enter makes it, U undoes, H hints and Escape leaves.
- **Share** gives a glowing sign's link, which opens that sign for a friend, with the route that's on your wall.
- **Nights** are numbered, and aren't tied to the calendar. They go round twelve subjects, and an address such as `?night=7` is the same puzzle for everyone.
- Lit signs, crossed-off words and unfinished work are kept in your browser. Pressing a sign in the gallery puts it back on the wall, in place of any unfinished work on that word, other than bending of that very sign. If that work takes fewer tubes, it asks first, and declining changes nothing.
- **Turning the sound off** fades the note that's sounding within a tenth of a second, in every tab. Turned on again, it resumes with the next note.
- **On a phone on its side,** or any screen at least 560 pixels wide and at most 520 high, the count and the buttons stand beside the sign, and choosing a word or a card scrolls them into sight.

It's written in Stet, whose web pages are experimental. It has only been tried in Chromium.

    stet run --watch    # serves it at http://127.0.0.1:8080, and needs Node 22.15 or later
    stet test           # runs the tests, some of them in Chromium. --scripts adds three more, which need Python
    stet prove          # proves the claims
    stet release        # writes the site to site/dist

## The rules

1. Every stroke is covered exactly once, though tubes may meet at a point.
2. The tube count is the true minimum for the joined strokes, and the route that's shown achieves it.
3. Each night's budget comes from a sign that the game has built.
4. A sign says "by hand" only if its route is the one you laid, and covers every stroke exactly once with the fewest tubes.
5. While you bend, following Hint always finishes the sign, and never takes back more runs than it has to.
6. A link from Share opens the very sign that was shared, with the same route.
7. Opening a link never changes the gallery, and a link that's refused or declined loses none of your work.
8. Light it and Play again never lose unfinished work at other heights, and an undone drag or a disabled button loses none at all.
9. A save that fails costs nothing that was saved before it.
10. A touch that bends the glass never moves a letter.

The brief leaves these open, and the page decides them so:

- A letter moves in notches of a quarter of its height, at most two above or below the line.
- Letters touch only at points, and never share a stroke.
- A tube may cross or touch itself, and a ring with no loose ends still takes a tube.
- No word is dealt that would meet the budget before a letter has been moved.
- A saved sign is only shown as lit, on the wall or in the gallery, if its word is on its night's list and it's within that night's budget.
- Moving a letter puts the light out. If undoing a drag leaves a sign that's been lit for this night, it glows again at once, with no solo. One that's slid back by hand needs Light it. After a reload, the only signs that are known to have been lit are the gallery's.
- A word opens with its unfinished work if it has any, which includes unfinished bending, and otherwise with its best saved sign.
- A saved sign that's damaged is left out, and the others are kept.

### Bending by hand

- Any sign within the budget can be bent. Meanwhile its letters can't move, its light is off, and the bender's route is hidden. When you leave, a sign that was lit glows again.
- A *joint* is where a stroke ends alone, or three or more meet. A ring with neither has one, at its leftmost point. A *run* is the glass from one joint to the next, and can be laid either way.
- A tube starts at any joint with a bare run, and its start can be changed until its first run is laid. It takes one whole bare run at a time from its tip, and ends when the tip has none. You get as many tubes as the sign's count. Any other move changes nothing.
- Undo takes back one run, and a tube's start goes with its first. Nothing warns of a dead end until the last tube has ended. Hint lays nothing: it shows a move from which you can finish, or else says the fewest runs to take back.
- The last run lights and saves the sign, with your route. In the gallery fewer tubes win, then a hand-bent sign, and then the newer. Whenever the letters hang as in a hand-bent sign there, that route is shown and lit, unless a link has brought another.
- Unfinished bending is kept for each night and word, until that word's letters come to rest at other heights.
- A saved route that's damaged, or doesn't fit its sign, is dropped, and the sign is kept without "by hand".
- A tap within 6 pixels of a joint where a tube can start never starts it at one that's further off. The middle of a ring always picks that ring's joint.
- The touch that lays the last run does nothing else, and the next one works as usual.

The ticket leaves these open, and the page decides them so:

- A start with no run yet is saved with the bending. Undo drops it along with the run before, and if there's no run, only Start over clears it. If it's a bad start, Hint shows another.
- While a start can be changed, pressing another joint starts there. Afterward, pressing the next joint lays the run to it.
- A drag never starts a second tube. If it's interrupted, the whole runs that it has laid stay laid.
- Each move has a knob that's about 40 pixels across. Where the glass is crowded, its mark stands aside, with a line to its place.
- Within 6 pixels of a joint, a tap on an arrow's knob or on a run that can be laid still lays that run. Any other tap picks the nearest start, which may be the one that's already picked.
- Letters are at rest when none is held. So a drag that wanders back before it's let go keeps the bending, and a reload or a change of word in the middle of a drag leaves the letters where they are.
- Light it keeps unfinished bending. Choosing another word, night or card leaves the bending, as Leave does.
- A route that the gallery didn't take, or no longer has, is still the one that's shown and lit at its heights until a reload. Lighting it again counts as by hand.
- A saved route only fits if the rules above would have laid it. One that was edited into another such route can't be told from your own.

### Sharing

- A glowing sign offers Share, which shows its link as text, with a button to copy it. If the browser refuses to copy, the page says so. The link is the page's whole address, and ends as in `?night=1&word=JAZZ&hang=0,2,1,-1&route=…`.
- A link opens its night, with the word at those heights. It shows the sender's tubes in place of any other route, until you move a letter, change word or night, or reload. The sign is dark unless you've lit it before, and until then it's unfinished work like any other.
- The page asks before a link replaces unfinished work that takes fewer tubes. A sign that's safe in the gallery isn't asked about.
- The address becomes the night's plain one, so neither a reload nor Back opens the link again.
- Light it plays along the sender's tubes, and saves the sign by the gallery's usual rules. If the gallery takes it, that route stays with it, on its card and on the wall.
- If the route is missing or doesn't fit, the bender's is shown. If the word isn't on the night's list, the heights aren't one for each letter from -2 to 2, or the sign is over budget, the night opens as usual, and the page says that the link's sign can't be shown. With no valid night, it says so on the night where you left off.

The ticket leaves these open, and the page decides them so:

- A sender's route is never "by hand", since you didn't lay it (rule 4). So in the gallery it ranks as the bender's does, and loses a tie to a sign that you bent.
- A link's route fits if it's the bender's, or the rules of bending would have laid it. Without one that fits, the bender's is shown even where you have a route of your own.
- You've lit a sign before if you lit that word at those heights for that night, by any route.
- The sender's tubes also give way when you press a card, or finish bending the sign yourself. Like unfinished bending, they outlast a drag that's undone or wanders back.
- Unfinished bending is asked about even if its sign is in the gallery. A link to the very sign that you're bending keeps it.
- While the page asks, the link's word is chosen, so that you see the work that it would replace.
- An address is taken for a link if it has any of `word`, `hang` and `route`. The notice of a bad one stays until it's dismissed.

### Older pages, and full storage

An *older page* is one that was loaded before some work was saved: an earlier tab, or one that Back brings up. It needn't show that work.

- Lighting a sign ends only the unfinished work at those very heights. Work at other heights stays, and the word next opens with it.
- A drag that's undone, and a button that's shown as disabled, leave saved work as it was.
- If a sign can't be saved in the gallery, the page says so, and the sign is still unfinished work, with the bending that was saved.

The ticket leaves these open, and the page decides them so:

- A drag is saved when its letters come to rest somewhere new, so one that wanders back replaces nothing. If it finds a hopeless word's best on the way, the word is crossed off even if the drag is undone.
- If a letter's move can't be saved, the word's bending is kept along with its old heights.
- While the gallery can't be saved, a card's sign is saved as unfinished work.

These are limits:

- A letter that's let go somewhere new, or a change to the bending, replaces that word's saved work, even on an older page.
- Level drops bending without asking, and so does a link or a card that ties with it at other heights.
- Play again counts as the newer sign in a tie.
- A finger that slips along a very short run may lay it.

## What's proved

The proofs are about the game's rules, and a few things that the page may never do. They don't show that nothing panics. What the page draws and says, and saving to the browser's storage and reading it back, are only tested.

### Tubes

- **For any set of strokes, the route's tubes are unbroken and cover each stroke exactly once, and no other set of tubes does so with fewer.** Every sign has such a route, and a tube's corners are the ends of its strokes, in order. The argument is in site/src/proofs/fewest.stet. Turning a word into strokes is only tested.
- Moving a letter changes no other letter's height, and keeps it in the frame.

### Nights and advice

- **A night's budget is two or three, and is the count of a real sign for a word on its list.** So every night can be won. The deal looks for that sign as it runs, and would panic without one. That it always finds one is only tested, on all 9,999 nights.
- A night's words are all from its subject's list, the subjects come round in turn, and no word meets the budget while it's level.
- A night accepts a sign just when its word is on the list and it's within the budget.
- A solo is only played for a sign that some night has accepted. That the sign that glows was lit for tonight, and is within tonight's budget, is only tested.
- **The fewest tubes that a night gives for a word is the count of the bender's sign for it.** The word is said to be able to meet the budget just when that sign does, and is then never called hopeless. That no arrangement beats the bender's is only tested.
- Hint shows a letter's place in the sign that the bender would make from yours, and there's a hint just when the two differ. That this sign is the best, and the fewest nudges away, is only tested.

### Bending by hand

- **A hand-bent sign covers each stroke exactly once with the fewest tubes,** whether it was just laid or read from a save. While you bend, each stroke is bare or in one tube, and no more tubes are begun than the sign's count.
- **A run that you lay goes after all the earlier ones, in the direction that you chose.** A move that's refused changes nothing. The sign is finished just when no run is bare, and then has the tubes that you laid. Which moves are allowed, and Undo, are only tested.
- **A saved sign only counts as hand-bent if it was lit, and has the very route that was saved with it.** That this is the route you laid, and that a sound route is always read back, are only tested.
- Hint only shows a move that's on offer and passes the bender's check that the sign can still be finished. If no move passes, it names the fewest runs to take back that do. That the check is right is only tested.

### The gallery and your work

- **The gallery lists the newest signs that were saved as lit and that their own nights accept,** and no others.
- A new sign replaces the saved one for the same night and word, unless that one takes fewer tubes, or ties and is hand-bent when the new one isn't. No other sign is lost or moved.
- Keeping unfinished work on one word loses none on another word or night.
- **A card or a link only puts its sign on the wall once the page has looked for better work on that word, and has found none or been told yes.** Work is better if it takes fewer tubes. Finding that work, and asking again if another tab changes it, are only tested.
- **Rules 8 and 9, on what can't cost you saved work, are mostly only tested.** Three parts are proved:
  - Ending the work at some heights removes that word's work for that night if it's at those heights, and no other.
  - Lighting saves only by way of the code for the gallery and the code that ends such work. That it passes the lit sign's heights is only tested.
  - The steps that end a lit sign's work, or drop bending because its letters have moved, only run once the page has asked whether a save failed, and heard that it didn't. That it asks after the right save is only tested.

### Sharing

- **A shared sign's link is never refused by a night that accepts that sign, and reads back as the same word at the same heights.** Its route reads back as the one that was shared, or else as the bender's. That it's always the shared one is only tested, and so are making the whole address and hanging the sign on the wall.
- Whatever a link says, a sign that's read from it is one that the night accepts, and has either the link's route or the bender's. It isn't hand-bent, and saving it doesn't make it so.
- **Rule 7, that a link never changes the gallery and a refused or declined one loses no work, is mostly only tested.** What's proved is that the step that hangs a link's sign saves only by way of the code for unfinished work. That leaves out what that code writes, and the steps before it, which read the address and open the night.

## What's only tested

- **That the strokes are the ones you see.** The proof takes strokes to be joined when they share an end. A test tries every pair of letters at every offset, and finds that they touch in no other way.
- **That each tube is drawn as one unbroken line.** Tests read each piece of a tube's path back: on the bench, on the lit wall, in the gallery and in Peek. They compare one sign with strokes that were worked out by hand, and generated ones with the count that Euler's rule gives. The breath has to be at the front of the lit glass.
- **That no arrangement of a word takes fewer tubes than the bender's,** which "needs 4", the hints and the crossing off rely on. It's compared with tracing every arrangement of every listed word, and it's proved that a night deals no other words.
- **That following Hint finishes the sign, and takes back no more than it must.** The moves on offer, Undo and the hint are compared with a search over a separate model of the rules, at every position that play can reach. That's done for one best sign of each listed word that can meet a budget, and for generated pairs of letters.
- **That every move can be picked, and has a name of its own.** Random play on each of those words checks the knobs, presses on the glass, and drags that are a few pixels off it. Whole signs are bent in Chromium by mouse and by touch, and in the simulated browser by keyboard. What a screen reader is given is read back, but none has been tried.
- **That a shared route always fits its sign.** On sixty nights, each word that can meet the budget is shared with the bender's route and two random hand-bent ones. Page tests send a link from one browser to a second and a third.
- When a link's tubes are shown and give way, what the gallery keeps of them, bad links, and Share by keyboard and by touch. A refusal to copy is tested with a stand-in for the clipboard.
- When unfinished bending is kept and dropped, and that the breath, the wall, the rack and the gallery keep your route.
- **That an address stays the same puzzle.** The words, the budget and each word's fewest are pinned for all 9,999 nights, and each night has eight different words, of which four can meet the budget. That runs as native code, and a few nights are compared with what the page deals.
- **That your work is as you left it.** Generated evenings of moves, lightings, traces, reloads, links and changes of night are compared with a plain record of what was done. They're played in one tab, without Back, and with room in storage.
- **That an older page leaves newer work alone.** Page tests light signs, undo drags, press disabled buttons and look around, with newer work that the page has or hasn't heard of, and compare all that's saved. test/back.py lights a sign on a page that Chromium has restored after Back.
- **That a save that fails costs nothing.** test/full.py fills Chromium's storage, and then lights, bends, nudges, presses a card and opens a link. After each step, a new visit has to find the work as it was, or as that step would have saved it.
- **That a touch that bends never moves a letter, and that a tap picks the nearest start.** The first is tried with emulated touch in Chromium, and the second in random play on each word that can meet a budget. No real phone has been tried.
- **That the sign and the desk are in sight together on a short, wide screen,** at ten sizes from 568×320 to 1280×500, in Chromium and not on a real phone.
- The controls, interrupted drags and solos, the figures and messages, the address, two tabs at once, damaged saves, and small screens.
- The melody's notes, and that a solo plays in Chromium without an error. Nobody has listened to it.
- **That muting is quick and has no click.** test/mute.py records the built page's sound, mutes it at some forty moments of a solo, and compares the samples with the whole solo's. A device's own delay isn't counted.

No test looks at pixels, so a style sheet could give the glass a wrong color or width, or hide the controls in a high-contrast theme, unnoticed.

## The code

It's all in site/src, but for the scripts in test/, which record the sound, go Back and fill the storage.

| Files | What they have |
|-|-|
| strokes, tube, route | Tubes, how two are fused, and the fewest that cover some strokes |
| alphabet, sign, bender | The capitals, a word hung at some heights, and the search for its best |
| subjects, night, verdict | The word lists, each night's deal, and the advice |
| runs, bending, coach, notation | Joints and runs, the rules of laying them, their hints, and how a route is saved |
| knobs, aim, pull, directions | Where each move's knob goes, what a press or a drag means, and the moves in words |
| link, arrival, consent | How a sign is written in a link, opening one, and the question before better work is replaced |
| album, sketchbook, salvage | The finished and unfinished signs that are saved, and how a damaged save is read |
| picture, solo, melody | Where things are drawn, the way of the breath, and its notes |
| bench, hand, show, sax | The page's state, the bending that's under way, the lighting, and the sound |
| app, stage, street, glass, rails, jig, desk, order, gallery, share, help | The views, each with its own style sheet |
| helpers.tests, hands.tests, samples.tests, drawn.tests | The steps and signs that tests share, and how they read the glass back |
| sideways.tests | What's in sight on short, wide screens |
| pointing.tests, keeping.tests | Bending by mouse and touch, and what becomes of a hand-bent sign |
| older.tests | What an older page does to newer work |
| evening.tests | Generated play, and the record that it's compared with |

The page uses Stet's look, icons, dialog, toasts, tooltips, shortcuts and list_keys. It leaves out three parts that might have fit:

- extra/sortable's `dragging` has a finger rest on a thing before lifting it. A letter is a slider, which should move at once, and two can be held together.
- extra/undo isn't needed, since any move is undone by sliding the letter back. Bending's Undo works from the route itself, so that it outlasts a reload.
- widgets/tabs would select a word at each arrow key, and so cut a solo short. The words are plain buttons.
