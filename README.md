# A Life in Six Objects

A small museum has inherited sixty objects from a dancer, and six fit in its case. Her tags tell
you what each decade of her life was really about. Visitors never see the tags. They see six things
and six dates, fill the gaps with a story that they already know, and that figure appears on the
wall as the pile's shadow. You have three exhibitions to do her justice.

It's a web page written in Stet, and drawn on 2D canvases. Stet's pages are experimental, and this
one has been tried only in Chromium.

    stet run --watch                # serves the page, and needs Node 22.15 or later
    stet prove --thorough           # proves the claims
    stet test --thorough --scripts  # runs the tests, and needs Chromium and Node
    slow/every-bequest.sh           # generates every life, in a few minutes

## How to play

1. Open each decade's box, read the tags, and note what you think really happened. Most objects
   look like something that they weren't.
2. Click six objects to put them in the case, and click one again to take it out. The shadow and
   the story under it follow each choice. What the story can't explain is left lying beside her.
   "Undo" takes back a choice or a note.
3. Open the doors. People who knew her object to what's wrong, and give you keepsakes. The crowd's
   remarks say what each object was taken to mean. At the first two openings, each guest with no
   objection signs the visitors' book, and in the storeroom you can spend signatures on hints.
4. The third case stays for good. You then see how many of her eight decades it gets right, and the
   life that she really had. If it missed any, "What might have been" shows the nearest just case.

"How visitors think" lists the eight stories. The knack is to find one that's about half true, give
it just enough evidence to win, and spend the rest of the case on exceptions. "Another dancer" makes
a new life from a number, which a friend can play too. The game is saved in the browser.

## Hints

A *just case* is any six objects from which visitors get all eight decades right. The *nearest*,
of those that the museum can show now, is the fewest swaps from yours. A tie goes to the one with
the most objects whose face value is their decade's truth. If that's a tie too, each is listed in
the boxes' order, and it goes to the one whose object comes first where they first differ.

| Question | Signatures | Answer |
|-|-|-|
| What were these years about? | 1 | The open box's theme, which settles your note |
| Which story? | 2 | The nearest just case's story, and how many swaps away it is |
| What should I change? | 3 | The first object that has to go, and the first that's missing |

The first can't be asked about a decade that a guest or a hint has settled. The other two need a
full case, and each can be asked once about the same six until the next opening. For a just case
they say "Change nothing.", at full price. If the museum has no just case yet they say so, which is
free, and closes both until the next opening. Asking is a move, and another dancer starts with no
signatures or hints. An older save has the signatures that its exhibitions would have earned.

## Undo

"Undo", by the case, takes back the last object that was put in or taken out, or the last note that
was changed, and says which. The case and the notes are then exactly as they were, and the open box
stays open. Each further press takes back the move before. There's no limit, and no redo. Opening a
box isn't a move, and nor is a click that's refused.

Asking a question and opening the doors are moves that can't be taken back, since that would refund
a hint or give a fourth exhibition. Undo stops at them, so the moves before them stay too. There's
also nothing to undo after a reload, after starting a bequest, or once another tab has made a move.
The result of Undo is saved like any move, and in a tab that has fallen behind it only catches up.
Each key that changes a note is a move, so Undo goes back through the themes that were passed.

## Saving

A browser's tabs share one game, and the saved game wins. A move in a tab that has fallen behind only
brings it up to date. If storage is full, a tab warns and plays on, and saves those moves with its
next one once there's room. But once another tab has saved a move, it drops them, shows the saved
game, and has nothing to undo. Damage to the save, or its removal, doesn't make it drop them.

The owner has accepted these limits:

- If two tabs save within a few hundredths of a second, one of the moves may be lost.
- A browser's crash may take back the last moves, up to a minute of them, and so refund a hint.
- Coming Back from another page leaves nothing to undo.
- At 568×300, the warning about saving can cover Undo until it's dismissed.
- The game needs a site to itself. It's saved under the key "game", and a save that has none of its
  fields counts as a new game, with no notice.
- "Another dancer" takes the numbers from 1 to 99,999, and refuses others without saying why.

## The rules, and how each is kept

The proofs are about the rules and the making of lives. They don't rule out a crash or a hang, and
they don't cover the page, which hands the rules their values and shows the answers.

Nothing about saving, reloading or other tabs is proved, so the limits on exhibitions and signatures
rest on each move being saved, within the limits under Saving.

**Visitors go only by the displayed objects and their dates.** It's proved that they see every
object in the case, and that two cases with the same kinds and years are read alike, whatever the
lives and tags behind them. It's proved that the order of the case makes no difference either.

**They choose the story that explains the most.** A story *explains* an object that suggests, even
at a stretch, the story's theme for that decade. A tie goes to the story that changes theme least
often, and then to the first in the list. Visitors follow their story in every decade, except one
that has objects of which it explains none. There they take the earliest at face value, with a tie
settled as under Decisions. All of that is proved. Each story's themes are only tested, for all
eight.

**Every object belongs to one real event.** The types give each object exactly one of the life's 24
events, from which it takes its date, and give a life sixty objects and five keepsakes. That's
checked whenever a life is made. It's proved that the events are in order, three to a decade. That
each tag lands on the event that it was written for is only tested, on generated lives.

**Acquaintances dispute only claims about years when they knew her.** That's proved. It's also
proved that they dispute every mistake about those years once, never dispute what's true, and give
the right correction. In every generated life, it's proved that a guest met her in the decade that
they testify about, and knew her at its three events and in the year of their keepsake. One who
stayed in touch into the next decade is proved to have known her at its first event.

Their words are only tested. Every testimony and recollection is set against every mistake, and has
to bring up the mistake, then the truth, and no other theme. The visitors' 64 sentences are checked
for their theme and decade, and the crowd's 64 remarks for their theme. These tests go by lists of
cue words. Every negative that's meant is listed too, so a "not", "never" or the like that's added
to or dropped from any sentence, remark, scoff, testimony, recollection or approval fails a test.
Other ways of reversing a line, such as "weak" for "strong", can still get past them.

**The written remarks are about the six objects in the case, and agree with what visitors believe.**
They're listed under "Overheard" on opening nights. It's proved that sorting the case for that list
keeps each object once, oldest first, with those of one year in the case's order. That a remark fits
the belief about its object's decade is only tested, for every kind and theme, and the list is read
back from the page for drawn cases. The painted bubbles get their words from the same function, but
no test can read them.

**Six objects, and three exhibitions.** It's proved that the case never holds more than six objects,
one object twice, or a keepsake before its giver has come, and that any other object goes in while
it's being arranged and has room. Putting an object in or taking it out changes nothing but the
case. There are at most three exhibitions, each of a full case, and opening doors that are open
changes nothing. A decade's box has all of the museum's objects from that decade and no others,
once each and oldest first. Those are all proved. A saved game's limits are checked as it's read, but
its earlier exhibitions are checked only for having six objects.

**The score is the number of decades that visitors get right.** That's proved, from 0 to 8. The
ending's score and verdict are tested at each of the nine.

**A hint is true, and names only what the museum has.** It's proved that the search returns a just
case of the museum's own objects whenever there is one, that no other is fewer swaps away, and that
it wins both tie-breaks. It's proved that each answer is true of that case, or of the decade that
was asked about, when it's given. The swap that's named can be made, and brings you one swap nearer
to a just case. It's proved that "What might have been" is the just case nearest to your last, and
that there's one to show only if a finished game scores under eight. The answers' words, and the
marks on those that are out of date, are only tested.

**You never spend more signatures than you've earned.** It's proved that a guest signs just when
they're at the first or second opening and visitors have all of their years right, and that a later
exhibition takes no signature away. It's proved that a question is answered exactly when the rules
above allow it, that it's charged at its price out of what's left, and that asking it again straight
away is refused. That a reload, a double click or a second tab neither refunds a hint nor charges
twice is only tested.

**What Undo takes back, it takes back exactly.** Undo keeps a list of your moves, each with the game
as it was before. It's proved that the newest comes off first, and that a move that changes nothing
is never listed. It's proved that the earlier game differs only in the one object or note, and never
in the hints, the exhibitions or the dancer. That the page lists each move, puts the earlier game
back and says the right words is only tested.

**Undo never overwrites a move made in another tab.** That's only tested. A tab checks its game
against the newest save, and forgets its moves once another tab has made one. What's proved is that
a move can be taken back only while the tab's own copy of the game is just as that move left it.

**While storage has room, every move that a tab accepts is saved, whatever failed before.** That's
only tested. Long runs of moves, full storage, damage, reloads and other tabs' moves, heard or not,
are compared with a model after each step.

**A hint that you pay for is shown, and you pay only for what you asked.** In any window from
568×300 up, a new answer is wholly in view, and no other question comes to the spot that was pressed.
An object that Tab reaches is wholly in view too, and Page Down and Space move at least half of the
height that the case doesn't cover. All of that is only tested, at the corners of each layout.

**While there's more to undo, Undo stays where it was pressed.** That's only tested, in each layout.
There are two exceptions near the top of the page: it moves with everything else when the notice of
a damaged save comes or goes, and by a few pixels if the window's scroll bar does.

**In a high-contrast theme, text has a contrast of at least 4.5 to 1,** outside the pictures and
disabled buttons. The open box and whatever is chosen have a heavy frame, and a label that agrees
with your notes is filled. That's only tested, by the pixels of each screen in Chromium's emulation
of a light theme and a dark one.

**Every picture comes back after the browser's graphics restart.** That's only tested, by ending
Chromium's GPU process on each screen, and comparing every canvas with how it was.

**A hint comes within a second.** That's only measured. The search's steps were counted for an empty
case in all 99,999 bequests, and for awkward full ones in 800. The longest that were found are in
rules/nearest.tests, and one of them, from bequest 1110, took about 60 ms in Chromium on a server.
No phone was tried.

**A game that can be read is never called lost, and one that can't is never replaced in silence.**
That's only tested: with ten unreadable saves and five readable ones, with storage full, and with
each move from a tab that hasn't heard of the damage.

**Every life can be done justice.** The generator searches each life for a case that gets all eight
decades right, and throws it away if it finds none, so this is checked whenever a life is made. It's
proved that no life skips that check, that what the search finds is six different objects that do
get every decade right, and that every keepsake has arrived before the third case is arranged. That
the generator comes to such a life at all isn't proved. slow/every-bequest.sh tries all 99,999
numbers.

**A bequest's number always gives the same life.** Saved games and friends rely on this, and it's
only tested. lives/bequests.tests has fingerprints of 300 lives, and a page test loads an old save
of number 99,999 in the browser. Adding a chapter, or changing the generator or the visitors' rules,
changes lives. The fingerprint of their facts, which include each guest's exact years, must never
change. If it fails, undo the change, or keep it to new numbers. The generator uses only the random
functions that Stet keeps the same from one release to the next.

Nothing that the page shows is proved. Page tests play whole games, and read back the story, the
notes, the objections, the hints, the scores and some of the canvas's pixels, including each story's
shadow and the pile that might have been. No test can read the picture's caption. They also try
double presses, a tab that has fallen behind, full storage, and where the focus goes. At the ending,
they measure where the picture and each chosen decade are, on twelve sizes of screen. The drawings
were judged by eye, as was the sense of the tags.

## Decisions where the brief is silent

- Visitors make one claim for each decade, so six objects always leave at least two gaps.
- If a decade's earliest objects share a year, its exception is whichever of their face values comes
  first of Fame, Love, Exile, Poverty, Pain, Solitude, Teaching and Defiance.
- The doors open only for a full case.
- Three acquaintances come to the first exhibition, and two more to the second. All come back. Each
  gives one keepsake, whether or not they object.
- In two decades, nothing among the sixty looks like the truth at face value, and only a keepsake does.
- A guest who knew part of a decade settles all of it, since a decade has one theme. One who lost
  touch in 1923 disputes only 1920–1923, but that settles the player's note on the 1920s.
- At the ending, the picture stays in view, and the decade that's chosen is scrolled clear of it. In
  a window up to 900 pixels wide and 480 high, the picture scrolls away to leave room for the text.
- The questions and answers come after the open box, so that the tags stay where they were.
- If a new answer can be seen without moving the question that was pressed, that stays put. If not,
  the answer scrolls to where the question was, or above any messages there. That can leave some
  blank room at the foot of the page, which goes as you scroll back up.
- In a window up to 900 pixels wide and over 560 high, the case stays in view, and its picture
  shrinks if that would leave less than 250 pixels for the boxes.
- In the boxes' order, objects of one year keep the order that the box shows, with a keepsake last.
- A question has to be affordable even if its answer turns out to be free, or its button would give
  that away.
- "Nothing that you have yet can do her justice." stops being true at the second opening, and is
  then marked "Before the last keepsakes came".
- The second half of a double click never asks a question.
- A hint that can't be saved, because storage is full, is still given, with the warning that any
  move gets. A reload before there's room loses the answer and its charge together. So does a move
  in a tab that's still running the page from before there were hints. The owner has settled both.
- Everyone starts with bequest number 1.
- There's one saved game, with a warning before another dancer replaces it.
- A save that can't be read gives bequest 1, with a notice that stays until it's dismissed or a move
  is made. The first move replaces the save, and keeps its text in storage as "game.unread". Until
  then a reload shows the notice again, even if it was dismissed. Opening a box isn't a move.
- If the save is damaged while a tab has its game open, that tab keeps the game, and its notice says
  so in place of "this is a new one". A move that discovers the damage only brings up the notice.
- A hand-edited save with an impossible earlier case is scored as it stands. Its hints are listed
  and charged as they stand too.
- A tab that's never told of another's moves goes by the save alone. So if those moves leave the game
  exactly as it was, the tab isn't behind, and can still undo its own. Damage to the save isn't a
  move either.
- Undo is there only while the case is being arranged. When it's disabled, the focus goes to the
  group that it shares with "Open the doors", where another press does nothing.
- What Undo took back is said in a toast. On a phone that's on its side, the storeroom's toasts are
  on the left, clear of the button.

## The code

In site/src, rules/ has the rules and their claims, with no vars or views, and rules/proofs/ has the
lemmas about the search for the nearest just case. lives/ has the written chapters and the
generator, and words/ has what people say. paint/ draws, views/ has the markup, and game.stet has
the state. test/ has scripts that drive the built page in Chromium, for what page tests can't
arrange: a high-contrast theme, a graphics restart and the browser's page cache.

A saved game holds the bequest's number, and not its life. It holds each hint with its answer, but
no signatures, which are worked out from the exhibitions, and no list of moves.

The page uses Stet's look, tabs, dialogs, toasts and data table. It leaves extra/sortable, because
the order of the case means nothing and a click is all that's needed, and tooltips, because the tags
have to be readable side by side and on a touch screen. The notice of a lost game isn't a toast,
because one that stays covers the handbook's Close button on a phone. It leaves extra/undo, which
can't show its last step without taking it. Here that step decides whether the button is enabled,
has to stay if the press is refused, and is what the claims are about.
