# Reviews

Bugs 1 to 5 have since been fixed, and README.md has the owner's answers to the questions.

## 2027-01-08, at a17294b (after Undo)

Two bugs, both seen in the built page in Chromium. Neither breaks a claim.

### Bugs

**1. After one failed save, a tab can stop saving and stop following other tabs, though there's
room again. A whole game was lost with no warning on screen.**

Input, in bequest 1:

1. In tab A, put in Medal 1919 and Stained shoes 1922. Open tab B.
2. Fill the site's storage with another key. In B, put in X-ray 1933. B says "Your changes couldn't
   be saved on this device.", as it should.
3. Remove that key, so that there's room from here on. In A, put in Door key 1916, which is saved.
4. In B, dismiss the warning. Put in Pill bottle 1941, and press Undo.
5. In B, fill the case, hold all three exhibitions, and reload.

The right answer: B shows A's case (1919, 1922, 1916) after step 3, or at the latest at its next
move, and its moves are saved from then on. README.md says "A browser's tabs share one game. A move
in a tab that has fallen behind only brings it up to date", and TICKET.md says "In a tab that has
fallen behind, Undo only catches up."

What it did: B kept 1919, 1922, 1933. It took the pill bottle, said "Undone: put in Pill bottle,
1941.", and played on to "The last case stays for good. It gets 5 of her 8 decades right." None of
that was saved, and the warning never came back. The reload gave Exhibition 1 of 3, with A's case.

The two tabs can also spend the same signatures. Start from a save that has exhibited
`[53,48,30,46,17,36]` twice, and so has 5, and let B's failed move be a note on the 1960s. With room
again, A bought "What should I change?" and "Which story?", and had 0 left. B then bought the 1960s,
and showed 4 left.

This isn't the settled question about full storage, which is about a move that's made while there's
no room. If A makes no move in step 3, B's next move is saved as it should be.

**2. Undo can slide out from under the pointer, so that a double click takes back one move.** This
is minor.

Input: in a window of 1536×740, make the moves of the ticket's case 2, up to putting in Door key
1916. Scroll to the foot of the page, where the hints are, and double-click the middle of Undo.

The right answer: the key comes out and the medal goes back, since TICKET.md says "Two quick presses
take back two moves."

What it did: the first click took out the key, and the button moved up 23 pixels. The second missed
it, so the medal stayed out and the focus fell to the page's body. The button moved 13 pixels at
1536×750, and 3 at 1920×760, and there both clicks landed. It didn't move at 1280×720.

### For the owner to decide

- **Should a hint end the list of moves?** It does, as README.md says. So a player who makes a stray
  tap, and then buys a hint, can't undo the tap or anything before it.
- **Is it all right that two saves at nearly the same moment can lose one?** README.md names this
  gap. When a script pressed Undo in one tab up to 21 ms after a move in another, that move was
  often lost with no message. None of 12 was lost at 50 or 100 ms. One person is unlikely to do it.

### Tried, with nothing found

- 23 whole games in different bequests, moving between two tabs, against a separate model of the
  rules. That was about 1,000 clicks on objects and 355 presses of Undo. The case, notes, story,
  beliefs, objections, signatures and scores all agreed. So did 49 hints and every "What might have
  been", against a separate exhaustive search.
- Six quick clicks or taps on Undo, and double presses at each change of screen, at seven sizes from
  320×568 to 1920×1080. Double presses on the case, and wide fingers at Undo's edge.
- The same Undo message three times running, each of which is added to the live region.
- A frozen tab, and one brought back by Back, after another tab had moved or had moved and undone it.
- A save that was cut short or cleared during play, and one with impossible earlier exhibitions.

No other browser, real phone or screen reader was tried.

## 2027-01-08, at 581b561 (a second look)

This review looked where the one above didn't: short windows, the keyboard, the painted words, the
bequest dialog, and things that the browser does to a page. It found three more bugs, all seen in
the built page in Chromium, and numbered on from those above. None breaks a claim. The code hasn't
changed, so bugs 1 and 2 are still open.

### Bugs

**3. On a phone that's on its side, buying a hint scrolls its answer off the screen, and a second
try can buy another hint.**

Input: a touch screen of 852×340, and this save, which has 5 signatures:

    {"bequest":1,"curation":{"shown":[53,48,30,46,17,36],"exhibitions":[[53,48,30,46,17,36],[53,48,30,46,17,36]],"phase":"arranging"}}

Scroll to the foot of the page, and tap "What should I change?" 10 pixels below its middle. Tap the
same spot again a second and a half later, as one would if nothing seemed to have happened.

The right answer: the answer comes into view, as it does at 901×340 and 390×800, and 2 signatures
are left. The player has paid for it, and README.md provides for a phone on its side.

What it did: the page scrolled 72 pixels the wrong way. The answer lay 374 to 410 pixels down a
screen of 340, so it took a scroll by hand to find it. "Which story?" had slid under the finger, so
the second tap bought that too, and left 0. Undo can't take a hint back. A quick double tap was
charged only once. The answer was also wholly off screen at 863×360 and 800×300, and half off at
844×390.

The keyboard goes wrong in the storeroom at such sizes too, which a laptop reaches by zooming in.
At 844×390, Page Down and Space scroll 1 pixel a press, where Space scrolls 360 at 915×412. At
683×325 it's 9 pixels. At 852×340, Tab leaves only the top 28 pixels of the focused object on
screen, out of 159, so its tag can't be read.

**4. After the browser's graphics are reset, the objects in the case have no pictures.** This is
minor, since a reload mends it.

Input: start Chromium with accelerated canvases (`--enable-gpu --use-gl=angle
--use-angle=swiftshader --enable-unsafe-swiftshader --ignore-gpu-blocklist
--enable-gpu-rasterization`), and load a game with the Prodigy case. Send the DevTools command
`Browser.crashGpuProcess`, which stands in for a graphics driver's restart.

The right answer: every picture comes back, as the large one does.

What it did: the six places in the case, the tops of the boxes and the open box's objects all went
blank. A box that was opened afterwards had its pictures, but the case and the tops stayed blank.
The case's buttons then show only a year, so two objects of one year can't be told apart.

**5. In a light high-contrast theme, a chosen object's name can't be read.** This is minor.

Input: emulate `forced-colors: active` with a light scheme. Put in Empty purse 1960, and note the
1910s as Fame.

The right answer: that text is as readable as the rest, which is black on white.

What it did: "Empty purse, 1960" was near-white on cream. The open box's "no note" was black on dark
green. In "How visitors think", no label was filled, though its foot says "A filled label agrees
with your notes." A chosen object's name was readable with a dark scheme.

### For the owner to decide

- **Should a note that's chosen by keyboard be one move?** Each key that changes the list is a move.
  With no note, type "Pain" into it, or press Down five times, and then press Undo. The note becomes
  "poverty?", which the player only passed on the way.
- **Will the game share a site with other pages?** It saves under the key "game", and takes an
  object with none of its fields for a new game. When another page of the site saved
  `{"level":3,"score":900}` there, an open tab went from the second exhibition of bequest 42 to an
  empty bequest 1, with no notice. A save with "curation" misspelled also opens with no notice, and
  the next move replaces it, keeping its text as "game.replaced". README.md says that a game that
  can't be read "is never replaced in silence".
- **Is it all right that a browser's crash takes back the last moves?** When Chromium was killed 1
  or 4 seconds after a hint, the hint's 2 signatures were back at the next start. After 10 seconds
  they weren't. Stet's guide to storage allows for up to a minute, and README.md doesn't mention it.
- **Should "Another dancer" say which numbers it takes?** For 0 or 100000, the field turns red and
  the button is disabled, with no reason given. The code's "Choose a number from 1 to 99999." wasn't
  shown, even after Enter or Tab.

### Tried, with nothing found

- The words on the canvas, which no test reads. In five random bequests and cases, the six bubbles
  matched "Overheard", and the caption matched the story. Bequest 1's nine ending captions were right.
- A click or tap on each of the pile's six objects, at four sizes. Each took out the right one.
- 24 ways to write a bequest's number, such as "020", "1,000", "2e1" and Arabic digits. Each started
  the bequest that was meant, or was refused with the game kept.
- 300 bequests in one tab. Each had sixty differently named objects, in the right boxes and order,
  with no blank left in a tag. Neither they nor three minutes of the ending's tour took the
  script's memory past 5 MB.
- Leaving the page and coming Back, with and without the browser's page cache. No note changed.
- Filling the case and pressing Undo with storage blocked altogether.
- Holding Enter on an object in the case, a question, and each button that leads to the next phase
  or bequest. Each acted once.
- Tab and Shift+Tab through the storeroom at twelve sizes, with nothing hidden but as in bug 3.
  Tapping objects in at seven sizes, where none moved more than a pixel under the finger.

No other browser, real phone, real high-contrast desktop or screen reader was tried.
