# A Life in Six Objects

This is a game about how a life gets told. A small museum has inherited sixty objects from a dancer,
and six fit in its case. Her tags tell you what each decade of her life was really about, but
visitors never see the tags. They see six things and six dates, and fill the gaps with a story that
they already know. That figure appears on the wall as the pile's shadow. You have three exhibitions
to do her justice, which means getting visitors to understand all eight of her decades.

## Starting it

You need Stet, and Node 22.15 or later. Run this, and open http://127.0.0.1:8080.

    stet run --watch

The game is a web page that draws on 2D canvases. Stet's pages are experimental, and this one has
been tried only in Chromium, and on no real phone.

## Your first exhibition

Everyone starts with bequest number 1, which is Nives Morpurgo's. If you've played before, press
"Another dancer" and choose 1.

1. The box of the 1910s is open. Click **Medal, 1919** to put it in the case. A second click would
   take it out. The shadow and the story under it follow each choice.
2. Open the next five boxes in turn, and click **Stained shoes, 1922**, **X-ray, 1933**,
   **Pill bottle, 1941**, **Red flag, 1956** and **Empty purse, 1960**. The page says "Visitors see
   The Prodigy" and "It explains 5 of 6 objects". The flag doesn't fit that story, so its shadow is
   left lying beside hers.
3. Press "Open the doors". Three people who knew her come. Emil objects that 1940–1948 was about
   teaching, not pain, and Colette that 1970–1979 was about love, not solitude. Harriet has no
   objection, so she signs the visitors' book. They give you a metronome, scissors and a ring.
4. Press "Back to the storeroom". You're at "Exhibition 2 of 3", with one signature to spend.
5. Open the 1910s, and press "What were these years about?" The answer is "The 1910s were about
   defiance." So the medal misled the visitors too, though nobody was there to say so.

Most objects look like something that they weren't, so read the tags, and note in each box what
you think really happened. The knack is to find a story that's about half true, give it just enough
evidence to win, and spend the rest of the case on exceptions.

## The rules

### What visitors believe

Visitors believe one theme of each decade, and go only by the objects in the case and their dates.
They know eight stories, which "How visitors think" lists. A story *explains* an object that
suggests, even at a stretch, the story's theme for that decade. They choose the story that explains
the most. A tie goes to the one that changes theme least often, and then to the first in the list.

The story fills each *gap*, which is a decade with no object, and six objects leave at least two.
If a decade has objects and the story explains none of them, visitors make an *exception*, and take
the earliest at face value. If several share that year, they take whichever face value comes first
of Fame, Love, Exile, Poverty, Pain, Solitude, Teaching and Defiance.

### Exhibitions

The doors open only for a full case. Three acquaintances come to the first opening and two more to
the second, and all of them come back. Each gives one keepsake, whether or not they object. You'll
need those, since in two decades nothing among the sixty looks like the truth at face value. The
crowd's remarks, under "Overheard", say what each object was taken to mean.

Guests dispute only the years when they knew her. But a decade has one theme, so a guest who lost
touch in 1923 disputes only 1920–1923, and still settles your note on the 1920s.

The third case stays for good. The ending gives your score and the life that she really had. A *just
case* is any six objects from which visitors get all eight decades right, and if yours isn't one,
"What might have been" shows the nearest.

### Hints

At the first two openings, each guest with no objection signs the visitors' book. You can spend the
signatures in the storeroom. The questions come after the open box, so that its tags stay put.

| Question | Signatures | Answer |
|-|-|-|
| What were these years about? | 1 | It gives the open box's theme, which settles your note. |
| Which story? | 2 | It gives the nearest just case's story, and how many swaps away that is. |
| What should I change? | 3 | It names the first object that has to go, and the first that's missing. |

The first can't be asked about a decade that a guest or a hint has settled. The other two need a
full case, and each can be asked once about the same six until the next opening. For a just case
they say "Change nothing.", at full price. If the museum has no just case yet they say so, which is
free, and closes both until the next opening. At the second opening, that answer is marked "Before
the last keepsakes came". A question has to be affordable even if it turns out to be free, or its
button would give that away. The second half of a double click never asks one.

The *nearest* just case, of those that the museum can show now, is the fewest swaps from yours. A tie
goes to the one with the most objects whose face value is their decade's truth. If that's a tie too,
each is listed in the boxes' order, and the one whose object comes first where they first differ
wins. The boxes have the oldest first, and a keepsake comes last in its year.

### Another dancer

"Another dancer" makes a life from a number, which a friend can play too. It warns you before it
replaces your game, and you start with no signatures or hints. It takes the numbers from 1 to
99,999, and refuses others without saying why.

### Undo

A *move* is putting an object in or taking it out, changing a note, asking a question, opening or
closing the doors, or starting a bequest. Opening a box isn't a move, and nor is a refused click.

While you arrange the case, "Undo" takes back the last change to an object or a note, and says which
in a toast. The case and the notes are then exactly as they were, and the open box stays open. Each
press goes back one more, with no limit and no redo. Each key that changes a note is a move, so Undo
goes back through the themes that you passed. What Undo does is saved like any other move.

Undo stops at a hint or an opening, since going past would refund the hint or give a fourth
exhibition. There's nothing to undo after a reload, after coming Back from another page, after
starting a bequest, or once another tab has made a move. Damage to the save doesn't count as one.
Nor do moves that this tab was never told of, if they left the game exactly as it was.

When Undo is disabled, the focus goes to the group that it shares with "Open the doors", where
another press does nothing.

### Saving

Every move is saved in the browser. All of its tabs share one game, and the saved game wins. In a
tab that has fallen behind, a move or Undo only brings the tab up to date.

If storage is full, a tab warns you and plays on, and saves those moves with its next one once
there's room. It drops them as soon as another tab saves a move, but not if the save is damaged or
removed. A hint is still given, and a reload before there's room loses its answer and its charge
together.

A save that can't be read gives bequest 1, with a notice that stays until you dismiss it or make a
move. The first move replaces the save, and keeps its text as "game.unread". Until then, a reload
brings the notice back. If the save is damaged while a tab has the game open, that tab keeps its
game, and the notice says so. A move that discovers the damage only brings up the notice.

A save from before there were hints has the signatures that its exhibitions would have earned. A
save's limits are checked as it's read, but its earlier exhibitions only have to have six objects.
So a hand-edited save is scored as it stands, and its hints are listed and charged as they stand.

Saving has these accepted limits:

- If two tabs save within a few hundredths of a second, one of the moves may be lost.
- A browser's crash may take back up to a minute of moves, and so refund a hint.
- If a tab still runs the page from before there were hints, a move there loses the answers and
  their charges together.
- The game needs a site to itself. It's saved under the key "game", and a save that has none of its
  fields counts as a new game, with no notice.

### What stays in view

In a window up to 900 pixels wide and over 560 high, the case stays above the boxes, and its picture
shrinks if that would leave them less than 250 pixels. At the ending, the picture stays in view, and
the chosen decade is scrolled clear of it. In a window up to 900 wide and 480 high, it scrolls away
to leave room for the text. site/style.css lists every layout.

In any window from 568×300 up, a new answer is wholly in view, and no other question comes to the
spot that you pressed. The question stays put if the answer can be seen from there. If not, the
answer scrolls to where the question was, or above any messages there. That can leave blank room at
the foot of the page, which goes as you scroll back up. An object that Tab reaches is wholly in view,
and Page Down and Space move at least half of the height that the case doesn't cover.

While there's more to undo, Undo stays where you pressed it. On a phone that's on its side, the
storeroom's toasts are on the left, clear of it. There are three accepted limits. Near the top of
the page, Undo moves when the notice of a damaged save comes or goes, and by a few pixels if the
scroll bar does. At 568×300, the warning about saving can cover it until you dismiss that.

In a high-contrast theme, text has a contrast of at least 4.5 to 1, outside the pictures and
disabled buttons. The open box and whatever is chosen have a heavy frame, and a label that agrees
with your notes is filled. Every picture comes back after the browser's graphics restart.

## What is proved

A proof covers every input. These are about the rules and the making of lives. They don't rule out
a crash or a hang, and they don't cover the page, which hands the rules their values and shows the
answers.

- **Visitors.** They see every object in the case. Two cases with the same kinds and years are read
  alike, whatever their order and the lives behind them. They choose their story, fill its gaps and
  make exceptions as described above, ties included.
- **Objections.** Guests dispute only years when they knew her. They dispute every mistake about
  those years once, never dispute what's true, and give the right correction.
- **The case.** It never holds more than six objects, one object twice, or a keepsake before its
  giver has come. Any other object goes in while it's being arranged and has room. Putting one in or
  taking it out changes nothing but the case.
- **Exhibitions.** There are at most three, each of a full case, and opening doors that are open
  changes nothing. Every keepsake has arrived before the third case is arranged. The score is the
  number of decades that visitors get right.
- **Lists.** A box has all of the museum's objects from its decade and no others, once each and
  oldest first. Sorting the case for "Overheard" keeps each object once, oldest first, with those of
  one year in the case's order.
- **Hints.** The search finds the nearest just case whenever the museum has one, with both
  tie-breaks. Each answer is true when it's given. A swap that's named can be made, and brings you
  one swap nearer. "What might have been" is the just case nearest to your last, and there's one
  only if a finished game scores under eight.
- **Signatures.** A guest signs just when they're at one of the first two openings and visitors have
  all of their years right. A later exhibition takes no signature away. A question is answered
  exactly when the rules allow, is charged at its price out of what's left, and is refused if it's
  asked again straight away.
- **Undo's list.** The newest move comes off first, and only while the tab's own game is just as
  that move left it. A move that changes nothing is never listed. The earlier game differs only in
  the one object or note, and never in the hints, the exhibitions or the dancer.
- **Lives.** The 24 events are in order, three to a decade. A guest met her in the decade that they
  testify about, and knew her at its three events and in the year of their keepsake. One who stayed
  in touch into the next decade knew her at its first event.

Two more rules are **checked whenever a life is made**. The types give a life sixty objects and five
keepsakes, and give each object exactly one event, from which it takes its date. And the generator
throws a life away unless it finds a just case for it. It's proved that no life skips that check,
and that what it finds is a just case.

## What is only tested

A test covers only the inputs that it tries. Nothing in this list is proved.

- **The page.** Tests play whole games and the first exhibition above. They read back the story, the
  notes, the objections, the remarks, the hints and their marks, all nine scores and verdicts, and
  some of the picture's pixels. They also try double presses, and follow the focus.
- **Saving and other tabs.** Long runs of moves, full storage, damage, reloads and other tabs' moves
  are compared with a model, to see that every accepted move is saved while there's room. Eleven
  unreadable saves and five readable ones check that a game is never wrongly called lost, or
  replaced in silence. The limits on exhibitions and signatures rest on saving, so it's only tested
  that a reload, a double click or a second tab neither refunds a hint nor charges twice.
- **The Undo button.** Tests check that the page lists each move, puts the earlier game back, says
  the right words, and never overwrites another tab's move.
- **What stays in view.** It's tested at the corners of each layout, and the ending on twelve sizes
  of screen. High contrast is tested by the pixels of Chromium's emulation of a light theme and a
  dark one, and a graphics restart by ending its GPU process.
- **The words.** Tests check each story's themes, and that each tag lands on the event that it was
  written for. Lists of cue words check that a guest brings up the mistake, then the truth, and no
  other theme, that the visitors' 64 sentences fit their theme and decade, and that the crowd's 64
  remarks fit what's believed. A "not" or the like that's added or dropped fails a test, but "weak"
  for "strong" can get past.
- **Every number gives a life, and always the same one.** slow/every-bequest.sh tries all 99,999
  numbers. Fingerprints cover 300 lives, and a page test loads an old save of number 99,999.

Some things aren't even tested. No test can read the picture's caption or its speech bubbles, and
the drawings and the sense of the tags were judged by eye. That a hint comes within a second is only
measured. The search's steps were counted for an empty case in every bequest, and for awkward full
ones in 800. The longest are in rules/nearest.tests, and one of them took about 60 ms in Chromium on
a server.

## Working on the code

    stet prove --thorough           # proves the claims
    stet test --thorough --scripts  # runs the tests, and needs Chromium and Node
    slow/every-bequest.sh           # generates every life, in a few minutes

| In site/src | What's there |
|-|-|
| rules/ | It has the rules and their claims, with no vars or views. |
| lives/ | It has the written chapters and the generator. |
| words/, paint/, views/ | They have what people say, the drawing, and the markup. |
| game.stet | It has the game as it stands, and the moves. |
| saving.stet | It decides which tab's game wins, and when Undo's list ends. |
| viewing.stet | It has the open box, and what's chosen at the ending. |
| *.tests | Each has the page tests of one subject, but playing.tests and pointing.tests have helpers. |

The scripts in test/ drive the built page in Chromium, for what page tests can't arrange. A saved
game holds the bequest's number and each hint with its answer. The life and the signatures are
worked out again.

**A number must always give the same life,** since saved games and friends rely on it. Adding a
chapter, or changing the generator, its search or the visitors' rules, changes lives. If the
fingerprint of their facts in lives/bequests.tests fails, undo the change, or keep it to new numbers.
The generator uses only the random functions that Stet keeps the same between releases.

The page uses Stet's look, tabs, dialogs, toasts and data table. It leaves extra/sortable, because
the order of the case means nothing, and tooltips, because the tags have to be readable side by side
and on a touch screen. It leaves extra/undo, which can't show its last step without taking it. The
notice of a damaged save isn't a toast, because one that stays covers the handbook's Close button on
a phone.
