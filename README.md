# One Tube of Neon

This is a puzzle game for a web browser. A jazz club wants a new neon sign each night, and the glass bender has only two or three tubes, which is the night's *budget*. You pick one of the night's words and slide its letters up or down. Where two loose ends meet, two tubes become one. Once the sign is within the budget, a saxophone's breath runs through the glass and lights it, to a tune that follows its shape.

## Run it

The game is written in Stet, whose web pages are experimental. Run these commands in this folder.

    stet run --watch    # serves it at http://127.0.0.1:8080, and needs Node 22.15 or later
    stet test           # runs the tests, some of them in Chromium. --scripts adds three more, which need Python
    stet prove          # proves the claims
    stet release        # writes the site to site/dist

## Light a first sign

1. Open http://127.0.0.1:8080/?night=1. The bender has 3 tubes tonight.
2. Choose JAZZ from the words. It takes 5 tubes while its letters are level.
3. Raise the A two notches and the first Z one, and lower the last Z one. You can drag a letter, press the arrows at the ends of its rail, or use the arrow keys. The five tubes have now become two.
4. Press **Light it**. When the solo ends, the page says "JAZZ is lit with 2 tubes, and 1 to spare. The club is open!", and the sign has a card in the gallery, under "Your signs".

From there, you can try these:

- **Hint** shows a letter to move, and **Peek** shows the sign that set the budget. Pressing a tube in the rack traces it.
- **Bend it** lets you find the tubes' route yourself. Drag along the glass, or press a joint, a run or its arrow. By keyboard, B begins, the arrows or Tab pick a move, Enter makes it, U undoes, H hints and Escape leaves.
- **Share** gives a glowing sign's link to send to a friend.

## What's proved, and what's only tested

Ten rules must always hold. What's proved of them holds for every input, though the proofs don't show that nothing panics. All that the page draws and says is only tested, and so are writing to the browser's storage and reading it back.

### The brief's three rules

All three are proved of the signs and nights that the game builds.

1. **Every stroke is covered exactly once, though tubes may meet at a point.**
   - It's proved that any sign's tubes are unbroken and cover each of its strokes once, and that a tube's corners are the ends of its strokes, in order.
   - It's only tested that those are the strokes that you see. The proof joins strokes that share an end, and a test finds that no two letters touch in any other way.
2. **The tube count is the true minimum for the joined strokes, and the route that's shown achieves it.**
   - It's proved that no set of tubes covers a sign's strokes with fewer than its route has. The argument is in site/src/proofs/fewest.stet.
   - It's only tested that the page draws that route. Tests read each tube back from the wall, the gallery and Peek, and compare the count with Euler's rule.
3. **Each night's budget comes from a sign that the game has built.**
   - It's proved that the budget is two or three, and is the count of a real sign for a word on the night's list. So every night can be won.
   - It's only tested that the deal always finds such a sign, on all 9,999 nights. It looks for one as it runs, and would panic without it.

### The other seven rules

These are proved in part at most.

4. **A sign says "by hand" only if its route is the one you laid, and covers every stroke exactly once with the fewest tubes.**
   - It's proved that a hand-bent sign covers each stroke once with the fewest tubes, and has the runs that were laid, in their order and direction. A saved sign only counts as hand-bent if it was lit, and has the very route that was saved with it. A link's sign never counts.
   - It's only tested that the route that's saved is the one you laid, and that a sound one is always read back.
5. **While you bend, following Hint always finishes the sign, and never takes back more runs than it has to.**
   - It's proved that Hint shows a move that passes the bender's check that the sign can be finished, or else names the fewest runs to take back that do.
   - It's only tested that the check is right. The moves, Undo and Hint are compared with a separate model, at every position of one best sign for each word that can meet a budget.
6. **A link from Share opens the very sign that was shared, with the same route.**
   - It's proved that a night that accepts the sign reads its link as the same word at the same heights, with either the shared route or the bender's.
   - It's only tested that the route is always the shared one, and that the page makes the whole address and hangs the sign.
7. **Opening a link never changes the gallery, and a link that's refused or declined loses none of your work.**
   - It's proved that the step that hangs a link's sign saves only by way of the code for unfinished work.
   - The rest is only tested, including what that code writes, and the earlier steps that read the address and open the night.
8. **Light it and Play again never lose unfinished work at other heights, and an undone drag or a disabled button loses none at all.**
   - It's proved that those two buttons save only by way of the code for the gallery and the code that ends a word's work at given heights, which ends no other work.
   - It's only tested that they pass the lit sign's heights, and that undone drags and disabled buttons lose nothing. test/back.py tries lighting on a page that Back has restored.
9. **A save that fails costs nothing that was saved before it.**
   - It's proved that the page only ends a lit sign's work, or drops bending because its letters have moved, once it has asked whether a save failed and heard that it didn't.
   - It's only tested that it asks after the right save. test/full.py fills Chromium's storage, and then lights, bends, nudges, presses a card and opens a link.
10. **A touch that bends the glass never moves a letter.**
    - This is only tested, with emulated touch.

### What else is proved

- A night's words come from its subject's list, the subjects come round in turn, and no word meets the budget while it's level.
- A night accepts a sign just when its word is on the list and it's within the budget. A solo is only played for a sign that some night has accepted, and a link only gives a sign that its night accepts.
- The fewest tubes that a night gives for a word is the count of the bender's sign for it. The word is said to be able to meet the budget just when that sign does, and is then never called hopeless.
- Moving a letter keeps it in the frame, and moves no other. Hint shows a letter's place in the sign that the bender would make from yours, just when the two differ.
- While you bend, each stroke is bare or in one tube, no more tubes are begun than the sign's count, and a refused move leaves the glass as it was. The sign is finished just when no run is bare.
- The gallery lists the newest signs that were saved as lit and that their own nights accept. A new sign replaces its word's saved one unless that one ranks higher, and no other sign is lost or moved.
- Keeping unfinished work on one word loses none on another word or night.
- A card or a link only puts its sign on the wall once the page has found no work on that word that takes fewer tubes, or has been told yes.

### What else is only tested

- No arrangement of a word beats the bender's, which the hints and the crossing off rely on. A test traces every arrangement of every listed word. That a hint leads there by the fewest nudges is tested on generated signs.
- An address stays the same puzzle. Each night's deal is pinned in native code, and a few nights are compared with what the page deals.
- Your work is as you left it, and a sign only glows if it was lit for tonight. Generated evenings in one tab are compared with a plain record, and other tests cover two tabs, damaged saves and finding the work that a card or a link would replace.
- Every move can be picked by mouse, touch and keyboard, and has a name of its own for a screen reader.
- The controls, the messages, the melody and the layout on small screens are as described. test/mute.py records the sound, and checks that muting is quick and has no click.

The game has only been tried in Chromium, and not on a real phone or with a screen reader. Nobody has listened to it. No test looks at pixels, so a wrong color or width in a style sheet could go unnoticed.

## The other rules

### Nights and letters

- Nights are numbered, and aren't tied to the calendar. They go round twelve subjects, and an address such as `?night=7` is the same puzzle for everyone.
- An address with no valid night opens *the night where you left off*. That's the night of the last sign that was saved as lit or crossed off, or else night 1.
- Four of a night's eight words can meet the budget, and often one needs only a single tube. A word is crossed off once you've found its best and that's still too many, even in a drag that you then undo.
- A letter moves in notches of a quarter of its height, at most two above or below the line.
- Letters touch only at points, and never share a stroke. A tube may cross or touch itself, and a ring with no loose ends still takes a tube.
- Escape, or an interrupted touch, undoes a drag. A reload or a change of word in the middle of one leaves the letters where they are.
- Letters *come to rest* when they're somewhere new and none is held. Only then is a move saved, so a drag that's undone or wanders back replaces no work, and keeps any bending and any link's route.

### The sign on the wall

- A word opens with its unfinished work, which includes unfinished bending, and otherwise with its best saved sign.
- Moving a letter puts the light out. If undoing a drag leaves a sign that you've lit before, it glows again at once, with no solo. One that's slid back by hand needs Light it.
- You've *lit a sign before* if you lit that word at those heights for that night, by any route. After a reload, the page only knows of the gallery's.
- The wall shows, and Light it lights, the first of these routes that there is for the letters' heights:
  1. A link's route lasts until the letters come to rest elsewhere, or you change word or night, reload, press a card or finish bending the sign yourself.
  2. A route that you laid lasts while the gallery has it, and otherwise until a reload. Lighting it again counts as by hand.
  3. A friend's route stays with a sign that the gallery took, on its card too. It's never "by hand".
  4. The bender's route is shown if there's no other.

### The gallery and saved work

- Lit signs, crossed-off words and unfinished work are kept in your browser.
- The gallery has one sign for each night and word. Fewer tubes win, then a hand-bent sign, and then the newer.
- A card or a link puts its sign on the wall in place of any unfinished work on that word, other than bending of that very sign. If that work takes fewer tubes, the page asks first, and asks again if another tab changes that count meanwhile. Declining changes nothing. A sign that's safe in the gallery isn't asked about, but unfinished bending of it is.
- Lighting a sign ends only the unfinished work at those very heights, and keeps unfinished bending. The word next opens with any work that stays.
- If a sign can't be saved in the gallery, the page says so, and the sign is still unfinished work, with the bending that was saved. A card's sign is then saved as unfinished work too. If a letter's move can't be saved, the word keeps its old heights and its bending.
- A saved sign is only shown as lit if its night accepts it. One that's damaged is left out, and the others are kept.
- A saved route that's damaged, or that the rules of bending wouldn't have laid on its sign, is dropped, and the sign is kept without "by hand".

### Bending by hand

- Any sign within the budget can be bent. Meanwhile its letters can't move, its light is off, and the bender's route is hidden. Choosing another word, night or card leaves the bending, as Leave does. When you leave, a sign that was lit glows again.
- A *joint* is where a stroke ends alone, or three or more meet. A ring with neither has one, at its leftmost point. A *run* is the glass from one joint to the next, and can be laid either way.
- A tube starts at any joint with a bare run. It takes one whole bare run at a time from its tip, and ends when the tip has none. You get as many tubes as the sign's count.
- Until a tube's first run is laid, pressing another joint starts it there. Afterward, pressing the next joint lays the run to it.
- A drag never starts a second tube. If it's interrupted, the whole runs that it has laid stay laid.
- Each move has a knob that's about 40 pixels across. Where the glass is crowded, its ring or arrow stands aside, with a line to its place. The middle of a ring always picks that ring's joint.
- A tap within 6 pixels of a joint where a tube can start picks the nearest start, which may be the one that's already picked. But if the tap is on an arrow's knob or on a run that can be laid, it lays that run.
- Undo takes back one run, and a tube's start goes with its first. A start with no run yet goes with the run before, and if there's none, only Start over clears it.
- Nothing warns of a dead end until the last tube has ended. Hint lays nothing. It shows a move from which you can finish, which may be another start, or else says the fewest runs to take back.
- Unfinished bending, even a start alone, is saved for each night and word, until that word's letters come to rest at other heights.
- The last run lights and saves the sign, with your route. The touch that lays it does nothing else, and the next one works as usual.

### Sharing

- Share shows the link as text, with a button to copy it, and says so if the browser refuses. The link is the page's whole address, has the route that's on your wall, and ends as in `?night=1&word=JAZZ&hang=0,2,1,-1&route=…`.
- An address is taken for a link if it has any of `word`, `hang` and `route`. It then becomes the night's plain address, so neither a reload nor Back opens the link again.
- A link opens its night, with the word at those heights. The sign is dark unless you've lit it before, and until then it's unfinished work like any other. If the page has to ask first, it chooses the word, so that you see the work at stake.
- A link's route fits if it's the bender's, or the rules of bending would have laid it. If it's missing or doesn't fit, the bender's is shown, even where you have a route of your own.
- A link is refused if its night isn't valid, its word isn't on the list, its heights aren't one for each letter from -2 to 2, or its sign is over budget. Its night, or else the one where you left off, then opens as usual, with a notice that the sign can't be shown. That stays until it's dismissed.

### Sound and small screens

- Turning the sound off fades the note that's sounding within a tenth of a second, in every tab. Turned on again, it resumes with the next note.
- On a screen that's at least 560 pixels wide and at most 520 high, such as a phone on its side, the count and the buttons stand beside the sign. Choosing a word or a card scrolls them into sight.

### Limits

- An *older page* is one that was loaded before some work was saved, such as an earlier tab or one that Back brings up. It needn't show that work.
- Letters that come to rest, or a change to the bending, replace that word's saved work, even on an older page.
- Level drops bending without asking, and so does a link or a card that ties with it at other heights.
- Play again counts as the newer sign in a tie.
- A finger that slips along a very short run may lay it.
- A saved route that was edited into another that the rules allow can't be told from your own.

## The code

The page is in site/src. These files have the rules, and no state or views.

| Files | What they have |
|-|-|
| strokes, tube, route | Tubes, how two are fused, and the fewest that cover some strokes |
| alphabet, sign, bender | The capitals, a word hung at some heights, and the search for its best |
| subjects, night, verdict | The word lists, each night's deal, and the advice |
| runs, bending, coach, notation | Joints and runs, the rules of laying them, their hints, and how a route is written down |
| knobs, aim, pull, directions | Where each move's knob goes, what a press or a drag on the glass means, and the moves in words |
| link, offer | How a sign is written in a link, and a sign that a link or a card would put up |
| album, sketchbook, salvage | The finished and unfinished signs that are saved, and how a damaged save is read |
| picture, solo, melody | Where things are drawn, the way of the breath, and its notes |
| proofs/ | The longer arguments, about the fewest tubes and about reading a link back |

These have the page's state and its steps. None of them imports one that's listed after it.

| Files | What they have |
|-|-|
| address | What the address says |
| saves | The three saves of the player's work, and all the code that changes them |
| wall | The night, the chosen word, and which sign and route are on the wall |
| sax, show | The sound, and the solo that lights a sign |
| hand, press | The bending that's under way, and whether a press on the picture was for it |
| display | Whether the sign glows, or has a hint or a tube pointed out |
| letters | Nudges and drags |
| bench | Choosing, lighting and bending a sign |
| consent, arrival | The question before better work is replaced, and opening a night or a link |

The views are app, stage, street, glass, rails, jig, desk, order, gallery, share and help, and each has its own style sheet. app.stet also has the claims that cover every handler.

A module's tests are beside it, as aim.tests is beside aim.stet. These test files have no module of their own.

| Files | What they have |
|-|-|
| keeping.tests, older.tests | What becomes of a hand-bent sign, and what an older page does to newer work |
| pointing.tests, sideways.tests | Bending by mouse and touch, and what's in sight on short, wide screens |
| evening.tests | Generated play, and the record that it's compared with |
| helpers.tests, bending_helpers.tests, drag_helpers.tests, save_helpers.tests | The steps that tests share, to open and read a tab, bend the glass, drag a letter and write a save |
| samples.tests, drawn.tests | The signs that tests share, and how they read the glass back |
| test/, at the project's top | The scripts that record the sound, go Back and fill the storage |

The spec functions, drawn.tests, coach.tests' `Model`, evening.tests' record and aim.tests' `starts_of` look like copies of the code. They're there to check it, so keep them apart from it.

The page uses Stet's look, icons, dialog, toasts, tooltips, shortcuts and list_keys. It leaves out three parts that might have fit:

- extra/sortable's `dragging` has a finger rest on a thing before lifting it. A letter is a slider, which should move at once, and two can be held together.
- extra/undo isn't needed, since any move is undone by sliding the letter back. Bending's Undo works from the route itself, so that it outlasts a reload.
- widgets/tabs would select a word at each arrow key, and so cut a solo short. The words are plain buttons.
