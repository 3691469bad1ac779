# Deed Against Survey

A page for a permit counter. It compares a lot's old deed with a newer survey, and separates a
different north and copying errors from strips of land that really differ. It runs in the browser
with no server, and keeps the current lot there. It's written in Stet, whose pages are experimental.

1. Type or paste each description's calls, such as `N 12°30' E 183.40` or
   `thence due east 3 chains 20 links`. **Examples** has five made-up lots to try.
2. If an outline doesn't close, the page offers the reversed directions or swapped digits that would
   close it. Check one against the original, and **Accept** it.
3. The deed is turned to the survey's north, its corners are paired, and the strips are shaded. If a
   corner has been found on the ground, **Hold** it. Holding a second settles the turn too.
4. Enter the front, side and rear distances. If they differ, mark each survey line as one of those.
5. Enter the building. Drag it on the plan, or move it with the arrow keys. The hatched ground is where
   it can go. If the survey changes after that, check where the building is, and **Confirm its place**.
6. **Print** the plan, the strips and the building's distance from each boundary.

To work on it, with Node 22.15 or later, and Chromium for some of the tests:

    stet run --watch          # serves the page
    stet test                 # runs the tests
    stet prove                # proves the claims
    stet release              # writes the site to site/dist
    slow/plant_mistakes.py    # checks that the tests catch each planted mistake, in a few minutes

The rules are in site/src/rules, which has no state or markup. site/src/desk.stet holds the lot, and
site/src/views draws it.

## The rules that it keeps

An outline's *gap* is how far its last call ends from where its first began. The deed may fit over the
survey in several *positions* about equally well. One is drawn, and the others are its *rivals*.

**A cleared building isn't proved to be in the right place on the ground.** The rules below rest on
these steps, which are only tested. Limits has cases in which the first three go wrong.

- Reading the calls from the text.
- Choosing how the deed is turned and where it lies, and finding its rivals.
- Choosing which corners and lines are paired.
- Placing the building from its figures.
- Passing on what the clerk entered, saving it, and drawing, writing and printing the answers.

The proofs are about site/src/rules. They say what's true of an answer, but not that there always is one,
except for measuring the building.

**An outline that fails to close shows its gap, and is never stretched shut.**

- Proved: every call is laid out at its full length, including the last, and the gap runs from there to
  the beginning. If the gap is wider than the chosen standard allows, the outline is never called closed,
  and is called open if all of it was read. Strips are measured exactly when both outlines close.
- Proved: the calls are the ones that were read, changed only by the corrections that the clerk
  accepted. Those are applied only while each call's text is what it was when they were accepted.
- Checked each time: an explanation is traced in full, and is only offered if its outline closes.
  Making the lot bigger isn't enough: the gap has to be halved, or be within the standard for the lot
  as it was written.
- Only tested: the trigonometry of one call, the length of a gap or a perimeter, whether an outline
  crosses itself, a call's text, what a slip does to a call, and finding and ranking explanations.

**Aligning changes no length or interior angle.**

- Proved: the aligned deed has exactly the lengths that it had, and the same angle between any two
  of its lines. So has each rival. The survey isn't changed at all. The strips and the building are
  measured on these two outlines, and on no others.
- Proved: every line is listed, either with a partner or as having none, and no corner has two partners.
- Proved: while no corner is held, there's a rival for each good fit that was found. With one held, every
  such fit's turn is still tried if it's within 30° of the drawing's.
- Only tested: which way round the deed is laid, which rivals a hold drops beyond 30°, and the strips'
  shapes and areas.

**Two held corners clear no building that's too close with the deed laid on either one, at any turn that
they could give.**

The deed is turned so that the straight line between them lies along the survey's, with its middle on
that line's middle, so neither counts for more. The drawing, the strips and the table's distances come
from that. The order in which they were held changes nothing, and holding changes neither the list of
pairs, the marks nor the building. Pressing a held corner lets just that one go, and no third can be
held. Both survive a reload, and both are let go when either description's text is edited.

Only one of the two may have moved. So the deed has a rival that's laid exactly on each, at the same turn.
When those flag a building, the reason says that the held corners are farther apart in one description.

A wide gap, in either outline, may or may not lie between the two, and each way gives a turn. The deed has
a rival on each held corner at each of those turns too, so up to eight in all. When those flag a building,
the reason names each wide gap. With no wide gap, there's only one turn.

- Proved: while two listed pairs are held, the deed is drawn at the turn that was worked out from them, and
  its lines are paired as it then lies. With no wide gap, no rival has another turn.
- Proved: a cleared building meets the distances with the deed laid on each held corner, at the turn that
  was worked out for each choice of the wide gaps that lie between them.
- Proved: holding two corners in either order gives the same holds, and letting one go gives what holding
  only the other would. No hold replaces another, no third is taken, and none changes the list of pairs.
- Proved: with one held, or none, the deed has the turn that the page found to fit best. It's laid by the
  held corner, or else by the corner that the page chose.
- Only tested: working out each turn from two corners, which reason is given, that holding leaves the marks
  and the building alone, and letting go on an edit.

**No building is cleared that's nearer to any line, of either description, than that line requires.**

A survey line needs the front, side or rear distance, as it's marked. A deed line needs the greatest
distance of the survey lines that it's paired with, and of all those that it runs along for more than a
foot, wherever either description has a stake. If it's paired with none, it needs the greatest of the
three. Each of the deed's positions is paired afresh. An outline's gap needs the greater of its first and
last lines' distances.

Where the three differ, the reason names the line with the least to spare under each description, with
its kind, its distance and what it needs. A tie goes to the earlier line. The table gives each line's
kind and what it needs, and says where a deed line took the greatest. The plan labels each marked line.

- Proved: a cleared building keeps each survey line's marked distance. In every position of the deed, it
  keeps the distance that each deed line gets from its partners, and from the lines that it was found to
  run along. It keeps each gap's distance too.
- Proved: while the three are equal, every line and gap needs that one distance, however it's marked.
- Proved: which of an outline's lines has the least to spare, with a tie going to the earlier.
- Only tested: the kind that's given for a deed line, and finding its partners and the lines that it runs
  along.

**While the distances differ, no decision rests on a missing mark, or on one made for other calls.**

There's then no decision until every survey line is marked and at least one is a front, and the screen
and the printout say what's missing. While the three are equal, no marks are needed. The page never
guesses a mark, and a new lot has none. While the survey's calls differ from those that were marked, by
the same test as for confirming a building, every line is unmarked. Putting the calls back brings the
marks back, unless a line has been marked since. Nothing that's done to the building changes a mark.

- Proved: while the distances differ, there's no decision unless the marks were made for the survey's
  present calls, cover every line and include a front. Marking one line changes no other's present mark,
  and **Mark the rest as sides** changes only the unmarked. A new lot has no marks.
- Only tested: that nothing else on the page changes a mark.

**A building is cleared exactly when all of it stands on the shaded ground.**

That ground is hatched on the aligned plan, while there's a decision and both outlines close. It allows
for both descriptions, every position of the deed and any wide gap. The plan hatches the whole sheet,
and paints out what's beyond any outline or within any line's margin.

- Proved: the plan is given the same outlines and margins that the decision uses. A building with a
  decision is cleared exactly when both outlines close, its corners are inside all of those outlines, and
  it keeps all of those margins.
- Only tested: that this agrees with checking points all along the walls. No test can see the paint
  itself, so its colors were checked by eye.

**A building that meets the required distances under only one description is flagged for a surveyor.**

To meet them, a building has to be inside the outline, and keep each line's own distance, and the gap's.

- Proved: that rule, for the deed as the page has laid it. When both outlines close, a decision is:
  - *cleared*, exactly when the building meets the distances under the survey and in every position of
    the deed, with any wide gap added (see below);
  - *too close*, exactly when it falls short in all of those, even with no gap added;
  - *flagged*, otherwise.
- Proved: if an outline doesn't close, the only decision is to flag the building.
- Proved: measuring a building always gives an answer, with a distance for each line and for the gap.
- Proved, to within 0.01 ft: no corner of the building is nearer to a line than the distance given, and
  neither end of that line is nearer to a wall. The distance is that between a point of a wall and a
  point of the line, or is 0 if they were found to cross or overlap. This proof stops at 10,000 ft
  north, south, east or west of the survey's first corner.
- Proved: a building is called inside exactly when each of its corners is.
- Only tested, against plain models: whether a point is inside, whether a wall crosses a line, and that
  the two come no nearer between their ends.

**No building is cleared that a closed outline's gap of over a foot could put too close.**

A gap could be in any of its outline's lines. So where it's shown as over 1.00 ft, the building has to
keep each line's own distance plus that gap, in each of that outline's positions. The building is placed
from the survey, so the survey's gap is added at the deed's lines too, on top of the deed's own. A building
that fails only this is flagged, and the reason names the gap and the distance that would clear it. The
note that both describe the same land names the gap too.

- Proved: a cleared building keeps each survey line's distance plus the survey's wide gap, and each deed
  line's plus both wide gaps. Each gap is rounded to the nearest 0.01 ft.
- Only tested, on lots of four sides: that it then stays clear of the true outlines, whichever line's
  length each gap is really in, with one corner held or two. With none held, that's only tested on a square.

**No decision is given on a building whose place hasn't been confirmed on the survey's present calls.**

A building is confirmed when it's added, and by **Confirm its place**, which is offered if the survey has
its line. Editing or moving it doesn't confirm it. While the calls differ from those that it was
confirmed on, it's drawn, and the figures that place it are shown. But it has no decision and no
distances, and the screen and the printout say why. Calls differ if their number, order, directions or
lengths do, after any accepted explanation. Rewording doesn't count, and nor does any change to the deed.
Examples, and lots that the first version of the page saved, open as confirmed.

- Proved: there's a decision, with its distances, exactly when the building was confirmed on these calls,
  the survey has its line, the two descriptions are overlaid, and no mark that's needed is missing.
  Moving it doesn't confirm it.
- Only tested: that nothing else on the page confirms it.

**A new lot starts with the front, side and rear distances that the clerk last typed.**

That's so whatever has been opened or undone since, and after a reload. An example shows its own. Until
one of the three has been typed, a new lot takes that one from the lot that it replaces. Where an earlier
version of the page saved one distance, as a lot's or as the last typed, it serves for all three. The
distance in a lot that the first version saved counts as typed.

- Proved: a typed distance is remembered, neither opening a lot nor typing another of the three changes
  it, and a new lot has it.
- Only tested: that it survives a reload, and reading earlier saves.

**A call is read as it was written, or refused.** The page quotes a refused passage, gives its line and
says how to retype it. Limits lists those wordings.

- Proved: a description with a refused passage is never called closed, and no explanation is offered
  for it or applied to it. There's then no overlay, no strip and no decision on the building.
- Only tested: the rule itself. Some wordings are misread or skipped with no warning, so check the plan
  against the text. Limits lists those that are known.

**A description that excepts any land never gives a decision.**

A passage is refused if it has "except", "excepting", "excluding", "reserving", or "less" other than in
"more or less". That's in either description, wherever the passage stands, with or without a figure. The
page tells the clerk to enter the calls of the land that's left.

- Proved: a description is refused if one of those words is found in any of its passages.
- Only tested: splitting the text into passages, and finding the words.

**The tests are tried with planted mistakes.** slow/mistakes.txt lists them, each with the tests that
have to catch it. No test can see the print dialog itself, so the test of Print looks for the event
that the browser sends as it opens one.

## Where the brief was silent

- A deed has to close to 1 in 1,000 and a survey to 1 in 10,000, unless the clerk chooses otherwise.
  What's left of a gap is still given, and is never shared out among the lines. The building has to
  keep the required distance from it, as from a line.
- Strips are measured only when both outlines close. Those under 0.1 ft wide are totaled, not listed.
  A straight strip's width is measured across it. For one that bends or branches, it's how far apart
  the two boundaries get, which can be more.
- The deed is laid corner on corner with the survey. A least-squares fit would spread one moved line
  over every side. Where several positions fit about as well, they're rivals, and a building whose
  result differs between them is flagged. Corners within a foot of each other agree, so inches don't
  decide which side of a lot has moved. More than a foot can decide it, wrongly (see Limits).
- Which way round the deed lies is chosen first, with the stakes in each straight line left out. A stake is
  a corner that bends by 2° or less. Turns within 30° of each other are one way round. If both outlines
  close to 1 in 200, a way is given up that leaves three times as much land in strips as another, each at
  its closest fit, unless those strips come to under six inches all round. Of the rest, a turn of up to
  30° is drawn unless another fits the corners far better. Of larger turns that fit about as well, the
  smallest is drawn, and the others are rivals.
- The clerk can hold one or two pairs of corners, among those that the page has found. The plan marks
  each on the survey's corner, and its key names them.
- Accepting or withdrawing an explanation can unpair a held corner. That hold is then set aside, and
  doesn't count as one of the two. It comes back with its pair, unless a corner has been held or let go
  since.
- The turn that two corners give is rounded to a second of arc, as every bearing is. If they're farther
  apart in one description, each is off by half the difference, and the finding on north says so.
- Holding one corner settles where the deed lies, but not its turn. So each rival keeps its turn and is
  moved onto that corner. One is dropped only if it's turned over 30° from the drawing and doesn't pair
  those corners, like a rectangle that's upside down.
- An explanation is one slip, or two in different calls. It's set aside if any call is then changed,
  and while any passage is refused.
- A mark can be changed, but not taken off. Lines can be marked once the survey has three calls and all
  of it can be read.
- A deed line with several partners has the kind of the one whose distance it took. One with none has no
  kind, and the reason calls it unpaired.
- A deed line runs along a survey line where it's straight across from it, faces the same way to within
  30°, comes within a twentieth of the survey's perimeter, and has no nearer such line. That only ever
  raises its distance, and adds no row to the tables. So a line with no partner, whose middle is far from
  the survey's lines, keeps the greatest of the three even if one end of it runs along a side.
- If an outline's gap has less to spare than any of its lines, the reason names it too. For a wide gap,
  the distance that would clear the building is given for the line, in any position, that has least to
  spare. The table doesn't call a line too close for the wide gap alone, but gives both figures.
- The plan measures to the line with the least to spare, as well as to the nearest.
- The page keeps one lot. New lot and Examples replace it in every tab, and Undo lasts ten seconds.
- Distances to the building are rounded down to 0.01 ft, so the figure shown is the one that's judged.
  The "1 in" figure for a gap is rounded down too.

## Limits

- Directions are quadrant bearings, or due north, east, south or west. A call that mentions a curve,
  an arc, a radius or a chord, or has "R=" or "CH=", is refused. Enter it as short, straight calls.
- It reads feet, inches, yards, chains, links, rods and meters, and reports in feet.
- These wordings are refused, in a deed or a survey, and have to be retyped:
  - A word of exception, as above, even if it takes no land, as in "reserving a right of way", or a
    "more or less" that's broken between two lines.
  - A second length after a call's direction, such as "and continuing 20 feet", "in all 120 feet" or
    "to a point 30 feet from the road". Leave only the line's whole length. The parts of one distance,
    a marker's size in inches and an area can stay. So can a length before the direction, unless the
    line seems to run it, as in "100 feet to a pin and on N 10° E 20 feet".
  - A lone north, south, east or west, or its initial, after another compass word or an angle, as in
    "North ten degrees East", "N.E." or "along the north line east". Write the angle in figures, or
    "due east" if that's what is meant.
  - A "due" heading that runs on into another, as in "due north-east" or "due north by east", or that
    the line is turned from, as in "5° west of due north".
  - Inches after the distance that could be a marker's size, as in "120 feet, 2 inch pipe". Put "to a"
    before the marker, or write "inches" if they're part of the line.
  - A call whose only figure sizes, places or names something else, as in "along a 16 foot alley" or
    "along 3rd Street". Put the line's length after its direction, and take that figure out.
  - "(M)" or "m/l" after a figure with no unit, since it may mean measured, or more or less. Add the unit.
  - A distance that's partly in words, as in "7 rods and a quarter". Write it all in figures.
  - A fraction other than ¼, ½ or ¾, one after its unit as in "N 45° ½ E", raised figures, and a letter
    for a digit as in "l20". Write it as a decimal.
  - An opening remark with a bearing in it, a direction followed by its distance, or any length after
    "run", "runs" or "running". Put "thence" before the call. A remark that only places the corner,
    such as "Beginning at a point 20 feet north of the barn", is skipped.
  - A call that mentions the point or place of beginning, or "P.O.B.", when another call follows it.
    Take out the calls that aren't this lot's boundary, such as those that only lead to it.
- The reader goes by the words round a number or a heading, and not by their sense, so check the plan
  against the text. These are known to be misread. They aren't refused, since that would also refuse
  some that are read rightly:
  - "North 10° due East" and "along Avenue E 120 feet" are drawn due east, and "reversing N 10° E" isn't
    reversed.
  - "N 45,5 E" is 45°5', and "N 45.3015 E" is in decimal degrees. "Twenty (30) feet" is 30.
  - Some distances lose the part that's in words: "100 feet six inches" is 100 ft, and likewise "one mile
    and 20 chains", "a chain and 20 links", "6 rods and a foot" and "12 rods & a half".
  - "(M&R)" or "m.o.l." after a figure with no unit is read as meters.
  - "Crossing a creek at 40 poles to a white oak" is read as 40 poles long.
  - "Beginning at a stone and going 150 feet north" loses its call.
  - "On the north 100 feet by Smith" names a side, but is drawn due north.
  - A bearing to a witness tree or a tie is drawn as a line of the lot, if it follows a semicolon or a line
    break, as in "to a stone; from which an oak bears N 45° E 20 links".
  - An exception in other words, such as "save the west half" or "the west half excepted", is passed over.
  - A further leg with no length, such as "then easterly to the road", is left out.
- While a passage is refused, the plan draws the calls before it, and the gap that it shows is theirs.
- **The page can pick the wrong side of a lot, without a warning.** If a lot is 4 ft wider than its deed,
  and one side is also 1.2 ft longer, it takes the other side to be the true one. That can clear a
  building that a surveyor might not.
- **Which way round the deed lies is still a guess where the shape doesn't settle it,** and the clerk can't
  choose another. A lot that's nearly a rectangle, or a square, is drawn at its smaller turn unless the
  other leaves under a third of the strips or fits the corners far better. So one whose north is really
  far out can be laid upside down or sideways, with no warning if the turn that's drawn is under 30°. By
  the same rule, a nearly square lot with the right north is turned if that happens to leave a third of
  the strips, though the page then warns of the turn. Either can clear a building wrongly.
- Corners that the page hasn't paired can't be held, so a 50 ft lot that's 20 ft wider can't be held by
  its far side. One hold doesn't look for a turn that fits better from that corner, and a building that's
  in doubt by the deed's turn stays flagged until a second corner is held.
- **Two held corners are trusted, however near each other they are.** A small error between two that are
  close moves the far side of the lot by much more. That includes a gap of a foot or less, which isn't
  tried between them: 1 ft across a 100 ft front swings the back of a 1,000 ft lot by 10 ft.
- **A copying error isn't looked for in an outline that closes.** It shows up as a strip, if at all.
- Only reversed directions and swapped digits are tried. Two slips in one call aren't, and a chance pair
  in two calls may be offered instead. A swap that makes an impossible angle, such as 91' for 19', is
  just refused.
- Only neighboring digits count as swapped, so 251 for 152 isn't found.
- A long deed with a call left out is often offered chance slips, and not told that a call may be missing.
  That was so for 19 of 80 deeds of 20 calls, and 53 of 80 with 30.
- A deed that closes to exactly the standard can be called open, and be offered an explanation that leaves
  the same gap.
- A deed that overshoots a short first call is taken to cross itself, though its gap is within the standard.
- A straight strip that a hairline touches can be listed as far wider than it is.
- A strip that runs north and south can be listed by only one of the lines that it lies along.
- The building is one rectangle.
- An arrow key rounds both of the building's figures to 0.1 ft, so it can move it sideways too. That can
  take it from 9.96 ft to 10.00, and clear it.
- A deed line with no partner takes the greatest distance however short it is, so a small jog in a side
  can push the shading well in.
- If the distances leave no ground at all, nothing is shaded, but the key still lists it.
- Long descriptions are slow while they're open. With 40 calls an edit takes about half a second, and
  with 100 it can take nine seconds. Paste one whole, since each key is an edit. There's no limit on
  calls, and 199 have frozen the page for 41 s, and again after a reload.

## Stet's parts

It uses the look, icons, menus, toasts, extra/zoomable and extra/data_table. These were left:

- code_view's `CodeField`, since a deed is prose that has to wrap.
- data_table's grid, since calls are pasted as whole paragraphs, and the tables are only read.
- extra/undo and dialog, since the text fields have their own undo, and a toast undoes a new lot.
- extra/panes and tabs, since everything has to be on one page that stacks on a phone and prints.
- shortcuts, since the only keys are the arrows, on the building that has the focus.
