# Reviews

Bugs 1, 2, 3, 7 and 8 have since been fixed, and questions 1 to 3 settled. The rest stand, and are under
Limits in README.md.

## 2027-01-09, at 605207a

Six bugs were found, and nothing was changed. The first three clear a building that shouldn't be.

A "/" separates calls. The small lot is `N 150 / E 100 / S 150 / W 100`. Unless a case says otherwise,
the house is 40 ft wide and 30 deep, isn't turned, and all three distances are 10 ft.

### What was tried

- The page, in Chromium, where each bug below was seen. Holding from two tabs, a reload, New lot and
  Undo, a save that's cut short, full storage, bad figures in the fields, the print layout and lots of
  100 calls showed no other fault. No paper or PDF was looked at.
- The rules, through a throwaway caller, on about 29,000 generated lots with known answers. Distances,
  net strip areas, the place that two holds give and the decision there agreed with a separate model.
  Each single slip that left a readable outline open was offered first. The fit gave bug 2. It also
  missed the true turn or place, with no warning, on four triangles whose corner had moved 3 or 4 ft,
  where the figures may not decide it.
- About 130 wordings of a call, which gave bugs 3 to 6.

### Bugs, worst first

**1. A house 22 ft from the deed's street line is cleared for a front of 25 ft.**

- Input: the deed is `N 147 / E 200 / S 147 / W 120 / W 80`, and the survey is
  `N 150 / E 200 / S 150 / W 50 / W 150`. The distances are 25 front, 10 side and 30 rear. Mark 5–1
  front, 2–3 rear and the rest side. The house is 10 ft along 5–1 and 25 ft in. Hold B on 2 and C on 3.
- Right: flagged, since it meets the front distance under the survey alone. Of the deed's line D–E,
  70 ft runs along the front 5–1, including all that's before the house, and 50 ft along the side 4–5.
  With the deed's last two calls written as one, `W 200`, it is flagged, at 22.00 ft.
- Seen: "Meets the required distances", with no warning. D–E is paired only with 4–5, and is given as a
  side that needs 10.00 ft, at 22.00 ft. The house stands on the shaded ground. It's cleared with no
  hold too, where the four-call deed is flagged.

**2. A stake halfway along a side turns the deed upside down, and clears a house that's too close.**

- Input: the deed is `N 75 / N 75 / E 97 / S 1°09' E 150.03 / W 100`, and the survey is
  `N 150 / E 100 / S 75 / S 75 / W 100`. So the deed has a stake on the west side, the survey has a pin
  on the east, and the deed's northeast corner is 3 ft short. The house is 49 ft along 2–3 and 11 ft in.
- Right: the same north, a strip on the east side, and flagged, at 8.21 ft from the deed's line. That's
  what the page says when the deed's first two calls are written as one, `N 150`, which is the same land.
- Seen: "The deed's north is 180°00' west of the survey's", the strip is on the west side, and the banner
  says "Meets the required distance", at 10.99 ft. "North and corners" does warn that this is more than a
  compass would explain. But the clerk can't put it right, since A is only offered on 3, and not on 1.
- The deed `N 75 / N 75 / E 100 / S 150 / W 100`, which is that survey's very land, is turned 180° too.

**3. Land that a deed excepts is ignored, or is drawn as a call.**

- Input: both are the small lot, and the deed has one more line,
  `containing 15,000 square feet, excepting the west 10 feet thereof`. The house is 50 ft along 1–2 and
  12 ft in.
- Right: that passage is refused, as it is when it's on the last call's line. The deed leaves out a strip
  of 1,500 sq ft, and the house is 2 ft from it.
- Seen: the line is skipped without a word. "Both describe the same land", and the house is cleared.
- With only `excepting the west 10 feet thereof` on that line, it's drawn as a fifth call, due west. The
  deed then "does not close", and the clerk is told to look for a call that was left out.

**4. The part of a distance that's in words is dropped.**

- Input: the deed is `N 150 / E 100 feet six inches / S 150 / W 100 feet six inches`, and the survey is
  `N 150 / E 100.5 / S 150 / W 100.5`. The house is 50 ft along 1–2 and 10 ft in.
- Right: refused, as README.md says of a distance that's partly in words, and as "120 feet and six
  inches" is. Written in figures, it has no strip, and the house is cleared.
- Seen: the lines are read as 100 ft and the deed closes. A strip of 75 sq ft is listed, and the house is
  flagged.
- Likewise `one mile and 20 chains` is read as 1,320 ft and not 6,600, `a chain and 20 links` as 13.20 ft,
  `6 rods and a foot` as 99 ft, and `12 rods & a half` as 198 ft.

**5. A surveyor's "(M&R)", for measured and record, is read as meters.**

- Input: the deed is the small lot, and the survey is `N 0° E 150.00 (M&R) / N 90° E 100.00 (M&R) /
  S 0° E 150.00 (M&R) / N 90° W 100.00 (M&R)`.
- Right: refused, as README.md says of "(M)" after a figure with no unit, or else read as feet.
- Seen: the survey closes with 161,459 sq ft, and 146,459 sq ft is "only in the survey".
- `100 m.o.l.`, for more or less, is read as 328.08 ft too.

**6. Three more wordings are neither read as written nor refused.** README.md says that a call is one or
the other, and doesn't list these among those that are known to be misread.

- `thence N 10° E crossing a creek at 40 poles to a white oak` is read as 660 ft long. Its only figure
  places the creek, and README.md says that such a call is refused.
- `Beginning at a stone and going 150 feet north to a pin / E 100 / S 150 / W 100` loses its first call,
  and "does not close" by 150 ft. It's refused with "running" for "going".
- `On the north 100 feet by Smith; on the east 110 feet by Jones; on the south 100 feet by Main Street;
  on the west 110 feet by Brown` names each side, and not its direction. It's drawn as north 100, east
  110 and so on. Against the same lot, `N 110 / E 100 / S 110 / W 100`, its north is "90°00' east".

### For the owner to decide

Each of these follows a rule as it's written, and can clear a building that a surveyor might not.

1. **Should a deed with a wide gap be flagged while two corners are held?** The deed is
   `N 1000 / E 100 / S 998 / W 100`, with a gap of 2 ft, and the survey is
   `N 1°09' E 1000 / E 100 / S 1°09' W 1000 / W 100`. The house is 900 ft along 1–2 and 55 ft in. With A
   on 1 and D on 4, it's cleared. If the third call should be `S 1000`, it isn't even within the deed's
   lines. That breaks "No building is cleared that a closed outline's gap of over a foot could put too
   close". Only README.md's Limits warns of it, and the page doesn't.
2. **Should the survey's wide gap count at the deed's lines too?** The building is placed from a survey
   line, so that gap can move it. The deed is `N 5280 / E 5276 / S 5280 / W 5276`, and the survey is
   `N 5280 / E 5278 / S 5280 / W 5280`. The house is 500 ft along 3–4 and 12 ft in, with A on 1. It's
   cleared. If the survey's second call should be `E 5280`, it's 8.00 ft from the deed's line. That breaks
   the same rule.
3. **Should two held corners clear a house that either alone flags?** The deed is
   `N 150 / E 96 / S 150 / W 96`, and the survey is the small lot. A house 76 ft deep is 50 ft along 1–2
   and 12 ft in. It's flagged at 8.00 ft with A on 1, and with D on 4. With both, it's cleared at 10.00.
4. **The page still picks a side without a warning,** which an earlier ticket accepted. The survey is the
   small lot, and the house is 50 ft along 1–2 and 12 ft in. The deed
   `N 150 / S 89°17' E 96.01 / S 148.8 / W 96` clears it. With the west side 1.2 ft short in place of the
   east, it's flagged at 8.00 ft.

Three other limits in README.md were tried, and are as it says. `along Avenue E 120 feet` is misread. The
same swap in two opposite sides shows as a strip. An edit that leaves a deed of 99 calls open took 10 s.

## 2027-01-09, a second review, at 2a0f2cd

Six more bugs were found, and nothing was changed. They're numbered on from those above, which still
stand, and use the same notation. The first two clear a building that shouldn't be.

### What was tried

This looked where the review above didn't. All of it was done on the built page, in Chromium.

- These showed no fault:
  - Printing to PDF on letter and A4, from dark mode, and while zoomed and turned back. Of a lot of 30
    calls, only the first two sheets were looked at.
  - Lots saved by four earlier versions of the page, each built from its own commit.
  - 100 generated lots, with no corner held and with one. Every figure in the findings was the same as
    in the version before the ticket.
  - The shading's paint on seven lots, against a separate model, at about 49,000 pixels each.
  - Dragging while zoomed and by touch, a phone's width, and the Undo offers of five examples in a row.
- 1,200 generated lots of four sides, turned by up to 180°, which gave bug 7.
- 517 deeds with two slips. The true pair was offered first for 513. Two closed with just one of the
  slips mended, and two got a chance single slip instead.
- Deeds with a call left out, gaps right at the standard, strips that meet a hairline, and a few
  passages that aren't calls.

### Bugs, worst first

**7. A deed whose north is far from the survey's is laid sideways, and a building is cleared.**

- Input: the deed is `N 146 / E 95 / S 146 / W 95`, as when "north" just means away from the street. The
  survey is `N 70° E 150 / S 20° E 100 / S 70° W 150 / N 20° W 100`. A building 18 ft wide and 30 deep is
  66 ft along 1–2 and 12 ft in.
- Right: the deed's north is 70° east, 1,130 sq ft is only in the survey, and the building is flagged,
  since the deed may be 7 ft from it. SPEC.md says that any overall rotation is removed. The page gives
  that area and flags it when the same deed is written on the survey's north, as
  `N 70° E 146 / S 20° E 95 / S 70° W 146 / N 20° W 95`.
- Seen: "The deed's north is 20°00' west of the survey's", with its 146 ft side along the survey's 100 ft
  one. It lists 4,370 sq ft only in the deed and 5,500 only in the survey, and says "Meets the required
  distance". It warns of another position, but not of the turn. The only pair that can be held is A on 4,
  which is wrong.
- It can happen with no warning at all. The deed is
  `N 66°30' E 116.6 / S 29°00' E 105.9 / S 62°30' W 133.1 / N 20°30' W 115.0`, and the survey is
  `N 3°28'37" E 115.01 / N 85°53' E 104.68 / S 0°02'01" W 135.46 / N 83°16' W 112.08`. The deed's north
  is 63° west, and is given as 23°58'37" east. A house 40 ft along 3–4 and 10 ft in is cleared, at
  24.88 ft from the deed. With the deed's bearings each turned 63° by hand, it's flagged.
- Of 200 lots that were turned by 35° or more, with corners up to 3 ft off each way, 47 got the wrong
  turn, and 12 of those had no warning. None of 600 that were turned by under 25° did.

**8. An exception with no figure in it is ignored, even on the last call's line.** Bug 3 found that one
with a figure is refused there.

- Input: both are the small lot, but the deed's last call is
  `W 100 feet to the point of beginning, except the west half thereof`. The house is 50 ft along 1–2 and
  12 ft in.
- Right: refused. The deed leaves out 7,500 sq ft, and the whole house stands on that half.
- Seen: "Both describe the same land", and "Meets the required distance". The words
  `less that part taken for Elm Street` are passed over too.

**9. A straight strip that's 10 ft wide is listed as 100 ft wide.**

- Input: the deed is `N 149.97 / E 100 / S 149.97 / W 100`, and the survey is
  `N 150 / E 90 / N 200 / E 10 / S 350 / W 100`. So the survey adds a driveway of 10 by 200 ft.
- Right: 10.00 ft at its widest, as it is when the deed says 150. README.md says that a straight strip is
  measured across, and that what's under 0.1 ft wide is only totaled. The rest differs by 0.03 ft.
- Seen: S1 has 2,003 sq ft, and "Widest" is 100.00 ft. No hairline is mentioned.

**10. A bearing that only locates a corner is drawn as a line of the lot.** README.md says that a call is
read as written or refused, and doesn't list these among those that are known to be misread.

- Input: the deed is `N 150 feet to a stone; from which an oak bears N 45° E 20 links; thence E 100;
  thence S 150; thence W 100`.
- Right: refused, as it is with a comma for the first semicolon, or else read as the small lot.
- Seen: "Does not close: after 5 calls, the gap is 13.20 ft", and the clerk is told to look for a call
  that was left out.
- Likewise `; said pin being S 45° W 20 feet from a well;` is drawn as a call. So is the second line of
  `Beginning at a pin which is / N 45° E 100 feet from the corner of Section 5;`, as a pasted deed may
  be broken. On one line, that's refused.

**11. A deed that closes to exactly the standard is called open, and is offered a false explanation.**

- Input: the deed is `N 600 / E 401 / S 600 / W 399`, and has to close to 1 in 1,000. The survey is
  `N 600 / E 400 / S 600 / W 400`. The house is 200 ft along 1–2 and 100 ft in.
- Right: it closes, and the house is cleared, as it is with the 401 and the 399 exchanged.
- Seen: "Does not close: after 4 calls, the gap is 2.00 ft (1 in 1,000)", and the house is flagged. The
  page says that reversing both the east and west calls "would close it", and that the gap would then be
  the same "2.00 ft (1 in 1,000)". Five of 13 such deeds were called open.

**12. A strip that runs north and south is listed by only one of the lines that it lies along.**

- Input: the deed is `N 150 / E 96 / S 150 / W 96`, and the survey is
  `N 150 / E 100 / S 50 / S 50 / S 50 / W 100`.
- Right: S1 is by 3–4, 4–5 and 5–6, with a third of it along each. The page names all three when both
  descriptions are turned a quarter turn.
- Seen: "By survey line" gives 4–5 alone.

### For the owner to decide

5. **Should a long deed that's missing a call be offered chance explanations?** With one call left out,
   19 of 80 deeds of 20 calls were offered slips that nobody made, and so were 53 of 80 with 30 calls.
   The page then doesn't suggest a missing call. None of 12 calls or fewer was. README.md only warns of
   chance pairs where one call has two slips.
6. **Should digits that aren't neighbors count as swapped?** For `N 152 / E 100 / S 251 / W 100`, the page
   says that no swapped digits would account for the gap, and suggests a missing call of 99 ft.
   README.md doesn't say that only neighbors are tried.
7. **Should a deed that overshoots a short first call count as closed?**
   `N 3 / E 1320 / S 1320 / W 1320 / N 1321` is within the standard, at 1 in 1,321. But it "encloses no
   lot", so it gets no strips, and any building is flagged. With `N 1313`, the same gap the other way,
   it closes.
8. **Should an arrow key move a building sideways too?** On the small lot, a house typed as 9.96 ft in
   from 1–2 is too close. After Up and then Down, which run along that line, it's 10.00 ft in and
   cleared. The new figure is shown.
9. **Should the page limit the number of calls?** A deed of 199 calls that doesn't close froze it for
   41 s, and for as long again after a reload. README.md's figures stop at 100 calls.
