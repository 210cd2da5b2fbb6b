# One Tube of Neon

A jazz club wants a new sign each night, and the glass bender has only two or three tubes. Pick one of the night's words and slide its letters up or down. Where two loose ends meet, two tubes become one. Once the sign is within the budget, the saxophone's breath runs through the glass and lights it, to a tune that follows its shape.

- **Slide a letter** by dragging it, by the arrows at the ends of its rail, or by the arrow keys.
- **Choose well.** Four of each night's eight words can meet the budget, and often one needs only a single tube. A word is crossed off once you've found its best and that's still too many.
- **Press a tube in the rack** to trace it. **Hint** shows a letter to move, and **Peek** shows the sign that set the budget.
- **Nights** are numbered, and aren't tied to the calendar. They go round twelve subjects, and an address such as `?night=7` is the same puzzle for everyone.
- Lit signs and crossed-off words are kept in your browser. Unfinished ones last until you leave the night.

It's written in Stet, whose web pages are experimental. It has only been tried in Chromium.

    stet run --watch    # serves it at http://127.0.0.1:8080, and needs Node 22.15 or later
    stet test           # runs the tests, some of them in Chromium
    stet prove          # proves the claims
    stet release        # writes the site to site/dist

## The rules

1. Every stroke is covered exactly once, though tubes may meet at a point.
2. The tube count is the true minimum for the joined strokes, and the route that's shown achieves it.
3. Each night's budget comes from a sign that the game has built.

The brief leaves these open, and the page decides them so:

- A letter moves in notches of a quarter of its height, at most two above or below the line.
- Letters touch only at points, and never share a stroke.
- A tube may cross or touch itself, and a closed loop takes a tube.
- No word is dealt that would meet the budget before a letter has been moved.

## What's proved

- **For any set of strokes, the route's tubes are unbroken and cover each stroke exactly once, and no other set of tubes does so with fewer.** Every sign holds such a route for its strokes. This is proved of the algorithm, which doesn't check its answer as it runs. The argument is in site/src/proofs/fewest.stet.
- **A night's budget is two or three, and is the count of a sign that the night holds, for a word on its list.** So every night can be won. That the game finds such a sign is only tested, for each subject at both budgets.
- A night accepts a sign just when its word is on the list and it's within the budget. That the page lights no other is only tested.
- Moving a letter changes no other letter's height, and keeps it in the frame.
- Adding a sign to the album loses no earlier one, except to a sign for the same night and word that takes no more tubes. The browser's storage is only tested.

The proofs are about calls that return. They don't show that nothing panics.

## What's only tested

- **That the strokes are the ones you see.** The proof takes strokes to be joined when they share an end. A test tries every pair of letters at every offset, and finds that they touch in no other way. Page tests read the drawn tubes back and compare them with strokes that were worked out by hand.
- **The fewest tubes that a word can take, over all of its arrangements,** which the hints and the crossing off rely on. It's compared with tracing every arrangement of every listed word.
- The deal of eight words, the controls, interrupted drags and solos, the figures and messages, the address, two tabs at once, damaged saves, and small screens.
- The melody's notes, and that a solo plays in Chromium without an error. Nobody has listened to it.

## The code

It's all in site/src.

| Files | What they have |
|-|-|
| strokes, tube, route | Tubes, how two are fused, and the fewest that cover some strokes |
| alphabet, sign, bender | The capitals, a word hung at some heights, and the search for its best |
| subjects, night, verdict, album | The word lists, each night's deal, the advice, and what's saved |
| picture, solo, melody | Where things are drawn, the way of the breath, and its notes |
| bench, show, sax | The page's state, the lighting, and the sound |
| app, stage, street, glass, rails, desk, order, gallery, help | The views, each with its own style sheet |

The page uses Stet's look, icons, dialog, tooltips and shortcuts. It leaves out three parts that might have fit:

- extra/sortable's `dragging` has a finger rest on a thing before lifting it. A letter is a slider, which should move at once, and two can be held together.
- extra/undo isn't needed, since any move is undone by sliding the letter back.
- widgets/tabs would select a word at each arrow key, and so cut a solo short. The words are plain buttons.
