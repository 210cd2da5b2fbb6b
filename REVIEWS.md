# Reviews

## 2027-01-09, after sharing (720082a)

Two bugs, both of which lose saved work. Everything below was seen on the built page in Chromium, and is on night 1 of a new browser unless it says otherwise. JAZZ takes 2 tubes at [0,2,1,-1] and at [-1,1,0,-2], and 3 at [-1,1,0,0].

### Bugs

**1. Play again deletes better unfinished work, with no question and no warning, if that work was saved after the page on screen was loaded.** A link usually opens in a new tab, so sharing makes this an ordinary case.

- Input: light JAZZ at [-1,1,0,0], and wait for the solo to end. Open `?night=1&word=JAZZ&hang=0,2,1,-1` in a second tab, and close that tab without lighting it. In the first tab, press Play again. Reload.
- Right answer: JAZZ hangs at [0,2,1,-1], dark, in 2 tubes. A link's sign "is unfinished work like any other", README.md says that a word opens with its unfinished work, and replaying a solo is no request to drop anything.
- What it did: JAZZ glows at [-1,1,0,0], in 3 tubes. The 2-tube sign is gone from storage.
- It happens in one tab too, to your own work. Light JAZZ at [-1,1,0,0], and wait. Open `?night=1&word=MURMUR&hang=2,-2,2,2,-2,2` in that tab, choose JAZZ, and hang it at [0,2,1,-1]. Press the browser's Back, and the 3-tube JAZZ is glowing again. Press its card: the page asks about the 2-tube work. Choose Keep my work, press Play again, and reload. The work that you chose to keep is gone.
- Light it does the same. Open `?night=1&word=JAZZ&hang=-1,1,0,0`, then `?night=1&word=JAZZ&hang=0,2,1,-1`, and press Back. The first link's sign is on the wall again. Light it, and the second's is gone.
- The Back cases need the browser to restore the page from its back/forward cache, as Chromium did by default.

**2. With storage full, lighting a sign deletes the copy that was already saved.**

- Input: hang JAZZ at [0,2,1,-1]. Fill the rest of the site's localStorage under another key, as another page on the same host could. Reload, and JAZZ still hangs so. Press Light it, reload, and choose JAZZ.
- Right answer: JAZZ is still at [0,2,1,-1], in the gallery or as unfinished work. A save that fails shouldn't cost what was saved before it.
- What it did: it said "Your changes couldn't be saved on this device", and showed the card. After the reload the gallery is empty, and JAZZ is level, in 5 tubes.
- Laying the last run by hand does the same, and deletes the saved bending too.

### For the owner to decide

Each of these follows the ticket or README.md, or fairly could, but may cost a player something.

- **A link drops unfinished bending on a tie, without asking.** Bend JAZZ at [0,2,1,-1] until one run is bare, and open `?night=1&word=JAZZ&hang=-1,1,0,-2`. The bending is gone for good, though all you did was follow a link.
- **An older tab doesn't show newer work, and one nudge there replaces it.** Leave JAZZ level in one tab. In another, open a link to [0,2,1,-1] and lay three runs. Raise the J in the first tab, and both the 2-tube sign and its bending are gone.
- **"Where I left off" is the night of the last sign that was saved as lit or crossed off.** Light JAZZ, go on to night 3, and hang LOON at [0,-1,-1,-2]. `?night=0&word=JAZZ&hang=0,2,1,-1` then opens night 1, and not 3. So does the bare address.
- **"Dark unless I've lit it before" only knows the gallery's signs,** since opening a link loads the page afresh. Light and share JAZZ at [0,2,1,-1], light it at [-1,1,0,-2], and open your own link: it's dark.
- **A sender's route can go missing without a word.** A link to a hand-bent JAZZ that has lost its last 20 characters shows the bender's tubes as if they were the sender's. A reload before lighting a whole link does the same.
- **Lighting a friend's sign replaces your own on a tie,** unless you bent yours by hand. Light JAZZ at [0,2,1,-1], and then light a link to [-1,1,0,-2]: the gallery has only the friend's.

### Tried, and found sound

- 161 links traded between two browsers in random play, with hand-bent, passed-on and bender's routes. Each that was let in had the sender's heights and tubes, none changed the gallery, and a declined one changed nothing that was saved.
- Every arrangement of every listed word that takes three tubes or fewer, in a test that isn't committed. Each was bent by a mix of random moves and hints. All finished, no two moves on offer shared a name, and the hand-bent and bender's routes both came back from a link's text and from a gallery entry.
- Odd links: huge numbers, signs and leading zeros, escaped commas, broken escapes, repeated and extra parameters, a fragment, a 48 KB route, a subfolder and index.html.
- Shortcuts pressed while the page asks its question, and storage that's blocked.
- Opening, lighting, sharing and copying by touch at 390×844, 320×568, 667×375 and 568×320.

Not tried: any other browser, a real phone, a screen reader, or the sound.

### What README.md calls proved

It said that opening a link is proved never to write to the gallery. The claims say less. In a scratch copy, `stet prove` still passed with the gallery wiped whenever the address held a link, and again with `keep_sketch` saving to the gallery. The program as committed does neither. README.md now says which part is proved.
