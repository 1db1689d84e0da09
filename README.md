# A Life in Six Objects

A small museum has inherited sixty objects from a dancer, and six fit in its case. Her tags tell
you what each decade of her life was really about. Visitors never see the tags. They see six things
and six dates, fill the gaps with a story that they already know, and that figure appears on the
wall as the pile's shadow. You have three exhibitions to do her justice.

It's a web page written in Stet, and drawn on 2D canvases. Stet's pages are experimental, and this
one has been tried only in Chromium.

    stet run --watch                # serves the page, and needs Node 22.15 or later
    stet prove --thorough           # proves the claims
    stet test --thorough --scripts  # runs the tests, and needs Chromium

## How to play

1. Open each decade's box, read the tags, and note what you think really happened. Most objects
   look like something that they weren't.
2. Click six objects to put them in the case, and click one again to take it out. The shadow and
   the story under it follow each choice. What the story can't explain is left lying beside her.
3. Open the doors. People who knew her object to what's wrong, and give you keepsakes.
4. The third case stays for good. You then see how many of her eight decades it gets right, and the
   life that she really had.

"How visitors think" lists the eight stories. The knack is to find one that's about half true, give
it just enough evidence to win, and spend the rest of the case on exceptions. "Another dancer" makes
a new life from a number, which a friend can play too. The game is saved in the browser.

## The rules, and how each is kept

**Visitors go only by the displayed objects and their dates.** It's proved that two cases with the
same kinds and years, in the same order, are read alike, whatever the lives and tags behind them.
It's proved that the order makes no difference either.

**They choose the story that explains the most.** It's proved that no story explains more objects,
and that none that explains as many is simpler or comes earlier in the list. It's also proved that
they follow that story in every decade, unless the decade has objects and the story explains none of
them, and that they then take the earliest at face value, with ties settled as below. A story
*explains* an object that suggests its theme for that decade, which is proved. It's *simpler* if it
changes theme less often, and that count is tested for each of the eight.

**Every object belongs to one real event.** The types give each object exactly one of the life's 24
events, from which it takes its date, and give a life sixty objects and five keepsakes. That's
checked whenever a life is made. That each tag lands on the event that it was written for is only
tested, on generated lives.

**Acquaintances dispute only claims about years when they knew her.** That's proved. It's also
proved that they dispute every mistake about those years, never dispute what's true, and give the
right correction. The words that they say are only tested, by a few examples.

**Six objects, and three exhibitions.** It's proved that the case never holds more than six objects,
one object twice, or a keepsake before its giver has come. It's also proved that there are at most
three exhibitions, each of a full case, and that opening doors that are open changes nothing.

**Every life can be done justice.** The generator searches each life for six objects that get all
eight decades right, and throws it away if it finds none. So this is checked for every life, and not
proved. Those six may include keepsakes, which have all arrived by the third exhibition. That the
generator always comes to such a life is only tested.

Nothing that the page shows is proved. Page tests play whole games, and read back the story, the
notes, the objections, the scores and some of the canvas's pixels. The drawings were judged by eye.

## Decisions where the brief is silent

- Visitors make one claim for each decade, so six objects always leave at least two gaps.
- If a decade's earliest objects share a year, its exception is whichever of their face values comes
  first of Fame, Love, Exile, Poverty, Pain, Solitude, Teaching and Defiance.
- The doors open only for a full case.
- Three acquaintances come to the first exhibition, and two more to the second. All come back. Each
  gives one keepsake, whether or not they object.
- In two decades, nothing among the sixty looks like the truth at face value, and only a keepsake does.
- Everyone starts with bequest number 1.

## The code

In site/src, rules/ has the rules and their claims, with no vars or views. lives/ has the written
chapters and the generator, and words/ has what people say. paint/ draws, views/ has the markup, and
game.stet has the state. A saved game holds only the bequest's number and not its life, so adding a
chapter or changing the generator gives saved games a different dancer.

The page uses Stet's look, tabs, dialogs, toasts and data table. It leaves extra/sortable, because
the order of the case means nothing and a click is all that's needed, and tooltips, because the tags
have to be readable side by side and on a touch screen.
