# Reviews

## 2027-01-08, at a17294b (after Undo)

Two bugs, both seen in the built page in Chromium. Neither breaks a claim.

### Bugs

**1. After one failed save, a tab can stop saving and stop following other tabs, though there's
room again. A whole game was lost with no warning on screen.**

Input, in bequest 1:

1. In tab A, put in Medal 1919 and Stained shoes 1922. Open tab B.
2. Fill the site's storage with another key. In B, put in X-ray 1933. B says "Your changes couldn't
   be saved on this device.", as it should.
3. Remove that key, so that there's room from here on. In A, put in Door key 1916, which is saved.
4. In B, dismiss the warning. Put in Pill bottle 1941, and press Undo.
5. In B, fill the case, hold all three exhibitions, and reload.

The right answer: B shows A's case (1919, 1922, 1916) after step 3, or at the latest at its next
move, and its moves are saved from then on. README.md says "A browser's tabs share one game. A move
in a tab that has fallen behind only brings it up to date", and TICKET.md says "In a tab that has
fallen behind, Undo only catches up."

What it did: B kept 1919, 1922, 1933. It took the pill bottle, said "Undone: put in Pill bottle,
1941.", and played on to "The last case stays for good. It gets 5 of her 8 decades right." None of
that was saved, and the warning never came back. The reload gave Exhibition 1 of 3, with A's case.

The two tabs can also spend the same signatures. Start from a save that has exhibited
`[53,48,30,46,17,36]` twice, and so has 5, and let B's failed move be a note on the 1960s. With room
again, A bought "What should I change?" and "Which story?", and had 0 left. B then bought the 1960s,
and showed 4 left.

This isn't the settled question about full storage, which is about a move that's made while there's
no room. If A makes no move in step 3, B's next move is saved as it should be.

**2. Undo can slide out from under the pointer, so that a double click takes back one move.** This
is minor.

Input: in a window of 1536×740, make the moves of the ticket's case 2, up to putting in Door key
1916. Scroll to the foot of the page, where the hints are, and double-click the middle of Undo.

The right answer: the key comes out and the medal goes back, since TICKET.md says "Two quick presses
take back two moves."

What it did: the first click took out the key, and the button moved up 23 pixels. The second missed
it, so the medal stayed out and the focus fell to the page's body. The button moved 13 pixels at
1536×750, and 3 at 1920×760, and there both clicks landed. It didn't move at 1280×720.

### For the owner to decide

- **Should a hint end the list of moves?** It does, as README.md says. So a player who makes a stray
  tap, and then buys a hint, can't undo the tap or anything before it.
- **Is it all right that two saves at nearly the same moment can lose one?** README.md names this
  gap. When a script pressed Undo in one tab up to 21 ms after a move in another, that move was
  often lost with no message. None of 12 was lost at 50 or 100 ms. One person is unlikely to do it.

### Tried, with nothing found

- 23 whole games in different bequests, moving between two tabs, against a separate model of the
  rules. That was about 1,000 clicks on objects and 355 presses of Undo. The case, notes, story,
  beliefs, objections, signatures and scores all agreed. So did 49 hints and every "What might have
  been", against a separate exhaustive search.
- Six quick clicks or taps on Undo, and double presses at each change of screen, at seven sizes from
  320×568 to 1920×1080. Double presses on the case, and wide fingers at Undo's edge.
- The same Undo message three times running, each of which is added to the live region.
- A frozen tab, and one brought back by Back, after another tab had moved or had moved and undone it.
- A save that was cut short or cleared during play, and one with impossible earlier exhibitions.

No other browser, real phone or screen reader was tried.
