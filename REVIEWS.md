# Reviews

## 2027-01-09, after sharing (720082a)

Two bugs, both of which lose saved work. Everything below was seen on the built page in Chromium, and is on night 1 of a new browser unless it says otherwise. JAZZ takes 2 tubes at [0,2,1,-1] and at [-1,1,0,-2], and 3 at [-1,1,0,0].

### Bugs

**1. Play again deletes better unfinished work, with no question and no warning, if that work was saved after the page on screen was loaded.** A link usually opens in a new tab, so sharing makes this an ordinary case.

- Input: light JAZZ at [-1,1,0,0], and wait for the solo to end. Open `?night=1&word=JAZZ&hang=0,2,1,-1` in a second tab, and close that tab without lighting it. In the first tab, press Play again. Reload.
- Right answer: JAZZ hangs at [0,2,1,-1], dark, in 2 tubes. A link's sign "is unfinished work like any other", README.md says that a word opens with its unfinished work, and replaying a solo is no request to drop anything.
- What it did: JAZZ glows at [-1,1,0,0], in 3 tubes. The 2-tube sign is gone from storage.
- It happens in one tab too, to your own work. Light JAZZ at [-1,1,0,0], and wait. Open `?night=1&word=MURMUR&hang=2,-2,2,2,-2,2` in that tab, choose JAZZ, and hang it at [0,2,1,-1]. Press the browser's Back, and the 3-tube JAZZ is glowing again. Press its card: the page asks about the 2-tube work. Choose Keep my work, press Play again, and reload. The work that you chose to keep is gone.
- Light it does the same. Open `?night=1&word=JAZZ&hang=-1,1,0,0`, then `?night=1&word=JAZZ&hang=0,2,1,-1`, and press Back. The first link's sign is on the wall again. Light it, and the second's is gone.
- The Back cases need the browser to restore the page from its back/forward cache, as Chromium did by default.

**2. With storage full, lighting a sign deletes the copy that was already saved.**

- Input: hang JAZZ at [0,2,1,-1]. Fill the rest of the site's localStorage under another key, as another page on the same host could. Reload, and JAZZ still hangs so. Press Light it, reload, and choose JAZZ.
- Right answer: JAZZ is still at [0,2,1,-1], in the gallery or as unfinished work. A save that fails shouldn't cost what was saved before it.
- What it did: it said "Your changes couldn't be saved on this device", and showed the card. After the reload the gallery is empty, and JAZZ is level, in 5 tubes.
- Laying the last run by hand does the same, and deletes the saved bending too.

### For the owner to decide

Each of these follows the ticket or README.md, or fairly could, but may cost a player something.

- **A link drops unfinished bending on a tie, without asking.** Bend JAZZ at [0,2,1,-1] until one run is bare, and open `?night=1&word=JAZZ&hang=-1,1,0,-2`. The bending is gone for good, though all you did was follow a link.
- **An older tab doesn't show newer work, and one nudge there replaces it.** Leave JAZZ level in one tab. In another, open a link to [0,2,1,-1] and lay three runs. Raise the J in the first tab, and both the 2-tube sign and its bending are gone.
- **"Where I left off" is the night of the last sign that was saved as lit or crossed off.** Light JAZZ, go on to night 3, and hang LOON at [0,-1,-1,-2]. `?night=0&word=JAZZ&hang=0,2,1,-1` then opens night 1, and not 3. So does the bare address.
- **"Dark unless I've lit it before" only knows the gallery's signs,** since opening a link loads the page afresh. Light and share JAZZ at [0,2,1,-1], light it at [-1,1,0,-2], and open your own link: it's dark.
- **A sender's route can go missing without a word.** A link to a hand-bent JAZZ that has lost its last 20 characters shows the bender's tubes as if they were the sender's. A reload before lighting a whole link does the same.
- **Lighting a friend's sign replaces your own on a tie,** unless you bent yours by hand. Light JAZZ at [0,2,1,-1], and then light a link to [-1,1,0,-2]: the gallery has only the friend's.

### Tried, and found sound

- 161 links traded between two browsers in random play, with hand-bent, passed-on and bender's routes. Each that was let in had the sender's heights and tubes, none changed the gallery, and a declined one changed nothing that was saved.
- Every arrangement of every listed word that takes three tubes or fewer, in a test that isn't committed. Each was bent by a mix of random moves and hints. All finished, no two moves on offer shared a name, and the hand-bent and bender's routes both came back from a link's text and from a gallery entry.
- Odd links: huge numbers, signs and leading zeros, escaped commas, broken escapes, repeated and extra parameters, a fragment, a 48 KB route, a subfolder and index.html.
- Shortcuts pressed while the page asks its question, and storage that's blocked.
- Opening, lighting, sharing and copying by touch at 390×844, 320×568, 667×375 and 568×320.

Not tried: any other browser, a real phone, a screen reader, or the sound.

### What README.md calls proved

It said that opening a link is proved never to write to the gallery. The claims say less. In a scratch copy, `stet prove` still passed with the gallery wiped whenever the address held a link, and again with `keep_sketch` saving to the gallery. The program as committed does neither. README.md now says which part is proved.

## 2027-01-09, a second look (467d93c)

Three more bugs. The code hasn't changed since the review above, so its two still stand. Everything below was seen on the built page in Chromium, in a new browser, and is on night 1 unless it says otherwise. Touch was emulated.

### Bugs

**1. A drag that's undone destroys a better sign, and its bending, if they were saved in another tab.** The review above leaves it to the owner whether a nudge in an older tab may do this. Here the player takes the move back, and still loses the work.

- Input: choose JAZZ, and leave it level. In a second tab, open `?night=1&word=JAZZ&hang=0,2,1,-1`, press Bend it, lay three runs, and close the tab. In the first tab, drag the J up a notch, and press Escape before letting go. Reload, and choose JAZZ.
- Right answer: JAZZ hangs at [0,2,1,-1], with three runs laid. README.md says that Escape undoes a drag, and that bending is kept until the letters come to rest at other heights. No letter was let go anywhere new.
- What it did: JAZZ is level, in 5 tubes. Hung at [0,2,1,-1] again, it has all six runs bare. Nothing was asked or said.

**2. Start over deletes saved bending even while it's marked as disabled.**

- Input: open `?night=1&word=JAZZ&hang=0,2,1,-1`, press Bend it, and lay nothing. Open the same link in a second tab, press Bend it, lay three runs, and close that tab. In the first tab, Start over is still `aria-disabled`. Press it, reload, choose JAZZ, and press Bend it.
- Right answer: the three runs are still laid, as they are without that press. A disabled button does nothing, and this tab showed nothing to take back.
- What it did: all six runs are bare.
- It happens in one tab too, if the link is opened again there, and you go Back to the first page before the press.

**3. On a phone, the tap that lays the last run can also move a letter, which puts the sign out before its solo.** It takes one tab, and a finger that slips a few pixels the way that the arrow points.

- Input: by touch at 390×844, open `?night=83&word=DUO&hang=1,0,2`, and press Bend it. Start at the U's top left end, go to the O, and round it. Start at the D's top left fork, and go round the D. One arrow is left, which stands above the D and points left. Tap it, and let the finger slip 8 pixels to the left before it lifts.
- Right answer: the solo plays along your route, and DUO glows at [1,0,2]. README.md says that the last run lights the sign, and nobody pressed a letter's arrow.
- What it did: the D jumps up to [2,0,2], the wall is dark, and the desk says "Light it!". After a reload it still hangs so. The hand-bent sign is safe in the gallery.
- A slip of 6 pixels does the same, and so does 667×375. Slips of 0, 4 and 14 pixels light the sign, and so does a mouse. It was also seen on DAWN, DREAM and DRUMS, each with the D at 1 and its top serif laid last.

### For the owner to decide

- **Level throws away a solved sign and its bending in one press,** with no question and no way back. It's next to Bend it. Bend JAZZ at [0,2,1,-1] until one run is bare, press Leave, and then Level.
- **A card drops unfinished bending on a tie, without asking,** as a link does. Light JAZZ at [0,2,1,-1], hang it at [-1,1,0,-2], bend most of it, and press its card.
- **Play again counts as a newer sign, so it can replace a hand-bent one in the gallery.** Bend JAZZ to the end at [0,2,1,-1]. In a second tab, bend it to the end at [-1,1,0,-2]. Press Play again in the first, and the second sign and its route are gone.
- **On a phone, a tap on a start can lay a short run too,** if the finger slips 8 pixels. That happened in 4 of 646 such taps on hinted moves, as at the B's middle left end in `?night=59&word=BASS&hang=0,1,0,2`. The start can then only be changed after Undo.

### Tried, and found sound

- All 9,999 nights as the page's JavaScript deals them, against a separate count of every arrangement by Euler's rule. Each has eight words, of which four can meet the budget and one has it as its best. The level counts and the promise of a single tube are right.
- About 3,900 random steps in one tab, by mouse, touch and keys, with undone drags, cards, reloads and Back between nights. They lit 189 signs, 64 of them by hand. The counts and the drawn strokes were always right, and no heights, bending or gallery sign went missing.
- Random bending of every arrangement that takes three tubes or fewer, in a test that isn't committed. There was always room for the knobs, and each move that was tried could be picked by its knob and by its glass. A few knobs stand more than five radii from their glass, which is further than knobs.tests allows.
- Double presses on Bend it, Leave and two dialogs' buttons. Shortcuts in How to play and Share, with a capital letter, and in the middle of a drag. A drag that's let go outside the picture, and Back during a card's question.
- 93 window sizes from 280 to 2560 pixels wide, with 11 tubes, while bending, when lit, and with How to play open. From 320 up, no control is covered or cut off. At 280, Share can stick out of the desk, and a full rack's rods overlap.
- A year of finished nights, which is 2,920 saved signs. The page loads in under half a second, and a nudge takes under a tenth.
- An album that's cut short. The page says that it can't be read, and keeps a copy of the text when the next sign is lit.

Not tried: any other browser, a real phone, a screen reader, or the sound. What README.md calls proved wasn't checked again, as the issue asked.
