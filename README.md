# Deed Against Survey

This is a page for a permit counter. It compares a lot's old deed with a newer survey, sets aside a
different north and any copying errors, and shows the land that really differs. It then says whether a
proposed building is far enough from the lines under both. It runs in the browser, with no server.

- A *call* is one line of a boundary, given as a direction and a distance, such as `N 12°30' E 183.40`
  or `thence due east 3 chains 20 links`. A description's calls draw its *outline*.
- A *gap* is how far an outline's last call ends from where its first began. The outline *closes* if the
  gap is within its standard and it doesn't cross itself. A closed outline's gap is *wide* if it's shown
  as over 1.00 ft.
- A *strip* is land that one description takes in and the other leaves out.
- A *hold* is the clerk's word that a corner of the deed and one of the survey are the same spot on the
  ground. The deed's corners are lettered, and the survey's are numbered.
- A *position* is one way to lay the deed over the survey. Several may fit about as well. One is drawn,
  but a building is judged in them all.

## Checking a lot

Run `stet run --watch`, which needs Node 22.15 or later, and open the address that it prints.

1. Press **New lot**, and paste these calls under **Deed**:

       N 3° E 150 feet
       S 87° E 96 feet
       S 3° W 105 feet
       N 87° W 96 feet

   Paste these under **Survey**:

       N 150
       E 100
       S 150
       W 100

2. The page says of the deed, "Does not close: after 4 calls, the gap is 45.00 ft (1 in 9)." Its first
   explanation is that 105 should be 150. You would check that against the original, and press
   **Accept**.
3. The page now says, "The deed's north is 3°00' west of the survey's." It lists one strip of 600 sq ft,
   which is 4.00 ft wide and is only in the survey.
4. Type 10 in each of **Front**, **Side** and **Rear**. Press **Add a building**, type 12 in
   **In from it**, and press Enter. The building is "Flagged for a surveyor", since the strip could be
   on either side: "Whether the building is 10.00 ft inside the deed's lines depends on which corner is
   held."
5. Suppose that the southwest corner has been found on the ground. Press **Hold** beside "A and 1". The
   page says "Meets the required distance", and that the building is "12.00 ft from the deed's nearest,
   and 12.00 ft from the survey's nearest."
6. Press **Print** for the plan, the strips and the building's distance from each line.

You can also drag the building, or move it with the arrow keys. If the three distances differ, mark each
survey line as a front, a side or a rear. **Examples** has five more made-up lots. Please read
[Limits](#limits) before you rely on a decision.

## Working on it

The page is written in Stet, whose pages are experimental. Some of the tests need Chromium.

    stet test                 # runs the tests, in a few minutes
    stet prove                # proves the claims
    stet release              # writes the site to site/dist
    slow/plant_mistakes.py    # checks that the tests catch each mistake in slow/mistakes.txt

Planting all 142 mistakes takes about twenty minutes on four cores. To plant only some, give the script
a word from their entries, such as `rules/ground`.

The rules are in site/src/rules, which has no state or markup. Each text becomes a `Description`, and
the two make a `Comparison`, whose `Overlay` has the deed's positions. A `Zoning` gives each line its
distance, and a `Review` is the decision on a building. site/src/desk.stet holds the lot, and
site/src/views draws it.

## What is proved, and what is only tested

**A cleared building isn't proved to be in the right place on the ground.** Every rule below rests on
these steps, which are only tested: reading the calls, choosing the deed's positions, pairing corners
and lines, placing the building from its figures, passing on and saving what the clerk entered, and
drawing, wording and printing the answers. Limits has cases in which the first three go wrong. No test
sees the plan's colors or the print dialog itself.

The proofs are about site/src/rules. They say what's true of an answer, but not that there always is
one, except for measuring the building.

### A call is read as it was written, or refused

The page quotes a refused passage, gives its line and says how to retype it. Until then, the plan draws
the calls before it, and shows their gap. A description that excepts any land is refused too, and the
clerk is told to enter the calls of the land that's left.

It's proved that a description with a refused passage is never called closed, and gets no explanation,
overlay, strip or decision. It's also proved that one is refused if a word of exception is found in any
passage. The reading itself is only tested, including finding those words, and Limits lists the wordings
that are known to be misread.

### An outline that fails to close shows its gap, and is never stretched shut

It's proved that every call is laid out at its full length, and that the gap runs from the last call's
end to the beginning. An outline whose gap is beyond its standard is never called closed, and is called
open if all of it was read. Strips are measured exactly when both outlines close. The calls are the ones
that were read, changed only by corrections that the clerk accepted, and only while each call's text is
what it was then.

Each explanation is checked before it's offered. Its outline has to close, with the gap either halved or
within the standard for the lot as it was written. The trigonometry, whether an outline crosses itself,
a call's text, and finding, applying and ranking slips are only tested.

### Aligning changes no length or interior angle

It's proved that in every position, the deed has exactly the lengths that it had, and the same angle
between any two lines. The survey isn't changed at all, and the strips and the building are measured on
just these outlines. Every line is listed, with a partner or as having none, and no corner has two
partners. The strips' shapes and areas are only tested.

### A building is cleared only if it meets the distances under both descriptions

To meet them, it has to be inside the outline, and keep the distance that each line needs.

- A survey line needs the front, side or rear distance, as it's marked.
- A deed line needs the greatest distance of the survey lines that it's paired with or runs along. If
  it's paired with none, it needs the greatest of the three. Each position is paired afresh.
- An outline's gap counts as a line, and needs the greater of its first and last lines' distances.
- While the three distances are equal, every line and gap needs that one, however it's marked.

It's proved that each line gets that distance, and that a building is flagged if an outline doesn't
close. When both do, it's proved that the building is:

- *cleared* exactly when it meets the distances under the survey and in every position of the deed, with
  any wide gap added as the next rule says;
- *too close* exactly when it falls short in all of those, even with no gap added;
- *flagged for a surveyor* otherwise, as when it meets them under only one description.

Measuring is proved to give a distance for each line and for the gap, and to call a building inside
exactly when each of its corners is. To within 0.01 ft, no corner of the building is nearer to a line
than the distance given, and neither end of that line is nearer to a wall. That distance joins a point
of a wall to a point of the line, or is 0 if they were found to cross or overlap. This proof stops at
10,000 ft north, south, east or west of the survey's first corner. Which line has the least to spare is
proved too.

Whether a point is inside, whether a wall crosses a line, and that the two come no nearer between their
ends are only tested, against plain models. So are finding the lines that a deed line is paired with or
runs along, and the kind that it's given.

### No building is cleared that a moved corner or a wide gap could put too close

A wide gap could be in any of its outline's lines, so it's added to the distance that each of them
needs. The building is placed from the survey, so the survey's wide gap is added at the deed's lines
too, on top of the deed's own. The deed's positions depend on how many corners are held.

- With none, there's a position for each fit that's about as good as the best.
- One hold settles where the deed lies, but not its turn, so each of those fits keeps its turn and is
  moved onto that corner. One is dropped only if it's turned over 30° from the drawing and doesn't pair
  those corners, like a rectangle that's upside down.
- With two, the deed is drawn so that the straight line between them lies along the survey's, middle on
  middle. Only one of them may have moved, so the deed is also laid exactly on each. A wide gap in
  either outline may or may not lie between them, so that's done again at each turn that this could
  give.

It's proved that a cleared building keeps each line's distance plus those gaps, to the nearest 0.01 ft,
in every position. Short of two holds, the deed is proved to be drawn at the best fit's turn, on the
held corner or else the fit's own. It has as many positions as there are good fits while none is held,
and keeps each of their turns that's within 30° of the drawing's. With two holds, it's proved to be
drawn at the turn that was worked out from them, with its lines paired as it then lies, and to be laid
on each held corner for each choice of wide gaps. With no wide gap, no other turn is tried.

It's also proved that the order of two holds changes nothing, and that letting one go leaves what
holding only the other would. No hold replaces another, no third is taken, and none changes which
corners are paired.

Where each fit lays the deed, which fits one hold drops beyond 30°, and working out a turn from two
corners are only tested. So is the rule's aim, that a cleared building stays clear of the true outlines
wherever each gap really is. That's tested on lots of four sides with one corner held or two, and on a
square with none.

### A building is cleared exactly when all of it stands on the hatched ground

That ground is drawn on the aligned plan, while there's a decision and both outlines close. It's proved
that the plan is given the same outlines and margins that the decision uses, and that a building is
cleared exactly when its corners are inside all of those outlines and it keeps all of those margins.
That this agrees with checking points all along the walls is only tested.

### No decision rests on a building or a mark that was placed on other calls

The survey's calls have changed if their number, order, directions or lengths have, after any accepted
explanation. Rewording doesn't count, and nor does a change to the deed. The screen and the printout say
why there's no decision.

A building is confirmed when it's added, and by **Confirm its place**, which is offered if the survey
has its line. While the calls differ from those that it was confirmed on, it's drawn and its figures are
shown, but it has no decision or distances. Examples, and lots that the page's first version saved, open
as confirmed.

While the distances differ, there's no decision until every survey line is marked and at least one is a
front. The page never guesses a mark. While the calls differ from those that were marked, every line is
unmarked. Putting the calls back brings the marks back, unless a line has been marked since.

It's proved that there's a decision exactly when the two descriptions are overlaid, the building was
confirmed on these calls, the survey has its line, and no mark that's needed is missing. Moving the
building doesn't confirm it, marking one line changes no other, **Mark the rest as sides** changes only
the unmarked, and a new lot has no marks. That nothing else on the page confirms a building or changes a
mark is only tested.

### A new lot starts with the distances that the clerk last typed

An example shows its own. Until one of the three has been typed, a new lot takes that one from the lot
that it replaces. Where an earlier version of the page saved one distance, it serves for all three, and
the distance in a lot that the first version saved counts as typed.

It's proved that a new lot has each typed distance, and that neither opening a lot nor typing another
distance changes it. Surviving a reload, and reading earlier saves, are only tested.

## Other rules

These settle what SPEC.md leaves open. Unless the section above says otherwise, they're only tested.

**Reading.** Directions are quadrant bearings, or due north, east, south or west. Lengths are read in
feet, inches, yards, chains, links, rods and meters, and reported in feet. These wordings are refused:

| A passage with | Retype it like this |
|-|-|
| A curve, an arc, a radius, a chord, "R=" or "CH=" | Enter short, straight calls. |
| "Except", "excepting", "excluding", "reserving", or "less" outside an unbroken "more or less", even if it takes no land, as in "reserving a right of way" | Enter the calls of the land that's left. |
| A second length after the direction, as in "and continuing 20 feet", "in all 120 feet" or "to a point 30 feet from the road", or one before it that the line seems to run, as in "100 feet to a pin and on N 10° E 20 feet" | Leave only the line's whole length. The parts of one distance, a marker's size in inches and an area can stay. |
| A lone compass word or initial after another, or after an angle, as in "North ten degrees East", "N.E." or "along the north line east" | Write the angle in figures, or "due east". |
| A "due" heading that runs on or is turned from, as in "due north-east", "due north by east" or "5° west of due north" | Write a quadrant bearing. |
| Inches that could be a marker's size, as in "120 feet, 2 inch pipe" | Put "to a" before the marker, or write "inches" if they're part of the line. |
| Only a figure that sizes, places or names something else, as in "along a 16 foot alley" or "along 3rd Street" | Take it out, and put the length after the direction. |
| "(M)" or "m/l" after a figure with no unit | Add the unit. |
| A distance that's partly in words, as in "7 rods and a quarter" | Write it all in figures. |
| A fraction other than ¼, ½ or ¾, one after its unit as in "N 45° ½ E", raised figures, or a letter for a digit as in "l20" | Write a decimal. |
| An opening remark that has a bearing, a direction and its distance, or a length after "run", "runs" or "running" | Put "thence" before the call. A remark that only places the corner is skipped. |
| The point or place of beginning, or "P.O.B.", when another call follows | Take out the calls that aren't this lot's boundary. |

**Closing.** A deed has to close to 1 in 1,000 and a survey to 1 in 10,000, unless the clerk chooses
otherwise. What's left of a gap is still given, and is never shared out among the lines. An explanation
is one slip, or two in different calls. A slip is a reversed direction, or two neighboring digits that
were swapped. An accepted explanation is set aside if any call is changed, and while any passage is
refused.

**Fitting.** The deed is laid corner on corner with the survey, since a least-squares fit would spread
one moved line over every side. Corners within a foot of each other agree, so inches don't decide which
side of a lot has moved.

Which way round the deed lies is chosen first, leaving out the stakes, which are corners that bend by 2°
or less. Turns within 30° of each other are one way round. If both outlines close to 1 in 200, a way is
given up that leaves three times as much land in strips as another, each at its closest fit, unless
those strips come to under six inches all round. Of the rest, a turn of up to 30° is drawn unless
another fits the corners far better. Of larger turns that fit about as well, the smallest is drawn, and
the others are positions too.

**Holding.** The clerk can hold one or two of the pairs of corners that the page has found, and pressing
a held pair lets just that one go. The plan shows each on the survey's corner, and its key names them.
Holds survive a reload, and are let go when either text is edited.

Accepting or withdrawing an explanation can unpair a held corner. That hold is then set aside, and
doesn't count as one of the two. It comes back with its pair, unless a corner has been held or let go
since. The turn that two holds give is rounded to a second of arc. If they're farther apart in one
description, each is drawn off by half the difference, and the finding on north says so.

**Strips.** The strips and the tables come from the drawn position. Strips under 0.1 ft wide are
totaled, and not listed. A straight strip's width is measured across it. For one that bends or branches,
it's how far apart the two boundaries get. The note that both describe the same land names any wide gap.

**Kinds of line.** Lines can be marked once the survey has three calls and all of it can be read. A mark
can be changed, but not taken off, and the plan labels each marked line. A deed line has the kind of the
survey line whose distance it took, and one with no partner is called unpaired. The table gives each
line's kind and what it needs, and says where a deed line took the greatest.

A deed line runs along a survey line where, for more than a foot, it's straight across from it, faces
the same way to within 30°, comes within a twentieth of the survey's perimeter, and has no nearer such
line. That can only raise its distance.

**The reason.** Where the distances differ, the reason names the line with the least to spare under each
description, with its kind, its distance and what it needs. A tie goes to the earlier line. The gap is
named too if it has less to spare than any line. The plan measures to that line, as well as to the
nearest.

If the drawn deed and the survey agree, the reason goes on to say what else flags the building. That can
be held corners that are farther apart in one description, wide gaps that may lie between them, or a
wide gap that has to be added. For the last, it gives the distance that would clear the building, from
the line that has the least to spare in any position. The table gives both figures, but doesn't call a
line too close for a wide gap alone.

**Rounding and saving.** Distances to the building are rounded down to 0.01 ft, so the figure that's
shown is the one that's judged. A gap's "1 in" figure is rounded down too. The browser keeps one lot.
**New lot** and **Examples** replace it in every tab, and **Undo** is offered for ten seconds.

## Limits

### These can clear a building wrongly

- **The page can pick the wrong side of a lot, with no warning.** If a lot is 4 ft wider than its deed,
  and one side is also 1.2 ft longer, it takes the other side to be the true one. It has also missed the
  true turn or place of triangles whose corner had moved 3 or 4 ft.
- **Which way round the deed lies is a guess where the shape doesn't settle it,** and the clerk can't
  choose another. A lot that's nearly a rectangle, and whose north is far out, can be laid upside down
  or sideways, with no warning if the drawn turn is under 30°. One with the right north is turned if
  that happens to leave a third of the strips, though the page then warns of the turn.
- **Two held corners are trusted, however near each other they are.** A gap of a foot or less isn't
  tried between them, though 1 ft across a 100 ft front swings the back of a 1,000 ft lot by 10 ft.
- **An arrow key rounds both of the building's figures to 0.1 ft,** so it can move the building sideways
  too. That can take it from 9.96 ft to 10.00, and clear it.
- **A copying error isn't looked for in an outline that closes.** It shows up as a strip, if at all.
- **Some wordings are misread with no warning, so check the plan against the text.** The reader goes by
  the words round a figure, and not by their sense. A misread outline may still close.
  - An exception in other words, such as "save the west half" or "the west half excepted", is passed
    over.
  - "150 feet, 2 inches in diameter pipe" adds the 2 inches to the line.
  - "100 feet six inches" loses the part that's in words. So do "one mile and 20 chains", "a chain and
    20 links", "6 rods and a foot" and "12 rods & a half".
  - A figure with no unit is read as meters if "(M&R)" or "m.o.l." follows it.
  - "North 10° due East" and "along Avenue E 120 feet" are drawn due east, and "reversing N 10° E" isn't
    reversed.
  - "N 45,5 E" is read as 45°5', "N 45.3015 E" as decimal degrees, and "twenty (30) feet" as 30.
  - "Crossing a creek at 40 poles to a white oak" is read as 40 poles long.
  - "On the north 100 feet by Smith" names a side, but is drawn due north.
  - A bearing to a witness tree or a tie is drawn as a line of the lot if it follows a semicolon or a
    line break, as in "to a stone; from which an oak bears N 45° E 20 links".
  - "Beginning at a stone and going 150 feet north" loses its call, and so does a further leg with no
    length, such as "then easterly to the road".

### These can mislead or hold up the clerk

- "120 feet N 10° E" is refused, with the wrong advice that it has a second length.
- Two calls that come back to the start are said not to close, with a gap of under 0.01 ft.
- A deed that closes to exactly the standard can be called open, and be offered an explanation that
  leaves the same gap.
- A deed that overshoots a short first call is taken to cross itself, though its gap is within the
  standard.
- Two slips in one call aren't tried, and nor are digits that aren't neighbors, such as 251 for 152. A
  chance slip or pair may be offered in place of the true ones. A swap that makes an impossible angle,
  such as 91' for 19', is just refused.
- A long deed with a call left out is often offered chance slips, and the clerk isn't told that a call
  may be missing. That was so for 19 of 80 deeds of 20 calls, and for 53 of 80 with 30.
- Corners that the page hasn't paired can't be held, so a 50 ft lot that's 20 ft wider can't be held by
  its far side. One hold doesn't look for a turn that fits better from that corner, so a building that's
  in doubt by the deed's turn stays flagged until a second corner is held.
- A deed line with no partner takes the greatest distance, however short it is and even if one end of it
  runs along a side. So a small jog can push the hatching well in.
- A straight strip that a hairline touches can be listed as far wider than it is.
- A strip that runs north and south can be listed by only one of the lines that it lies along.
- If the distances leave no ground at all, nothing is hatched, but the key still lists it.
- A deed corner's letter can cover the survey corner's number on the plan.
- The building can only be one rectangle.
- Long descriptions are slow while they're open, so paste one whole. An edit takes about half a second
  with 40 calls, and up to ten seconds with 100. There's no limit on calls, and 199 have frozen the page
  for 41 s, and again after a reload.

## Stet's parts

The page uses the look, icons, menus, toasts, extra/zoomable and extra/data_table. It leaves these:

- code_view's `CodeField` doesn't suit a deed, which is prose that has to wrap.
- data_table's grid isn't needed, since calls are pasted as paragraphs and the tables are only read.
- extra/undo and dialog aren't needed, since the text fields have their own undo, and a toast undoes a
  new lot.
- extra/panes and tabs would split what has to be one page that stacks on a phone and prints.
- shortcuts isn't needed, since the only keys are the arrows, on the building that has the focus.
