# Reviews

## 2027-01-09, at 605207a

Six bugs were found, and nothing was changed. The first three clear a building that shouldn't be.

A "/" separates calls. The small lot is `N 150 / E 100 / S 150 / W 100`. Unless a case says otherwise,
the house is 40 ft wide and 30 deep, isn't turned, and all three distances are 10 ft.

### What was tried

- The page, in Chromium, where each bug below was seen. Holding from two tabs, a reload, New lot and
  Undo, a save that's cut short, full storage, bad figures in the fields, the print layout and lots of
  100 calls showed no other fault. No paper or PDF was looked at.
- The rules, through a throwaway caller, on about 29,000 generated lots with known answers. Distances,
  net strip areas, the place that two holds give and the decision there agreed with a separate model.
  Each single slip that left a readable outline open was offered first. The fit gave bug 2. It also
  missed the true turn or place, with no warning, on four triangles whose corner had moved 3 or 4 ft,
  where the figures may not decide it.
- About 130 wordings of a call, which gave bugs 3 to 6.

### Bugs, worst first

**1. A house 22 ft from the deed's street line is cleared for a front of 25 ft.**

- Input: the deed is `N 147 / E 200 / S 147 / W 120 / W 80`, and the survey is
  `N 150 / E 200 / S 150 / W 50 / W 150`. The distances are 25 front, 10 side and 30 rear. Mark 5–1
  front, 2–3 rear and the rest side. The house is 10 ft along 5–1 and 25 ft in. Hold B on 2 and C on 3.
- Right: flagged, since it meets the front distance under the survey alone. Of the deed's line D–E,
  70 ft runs along the front 5–1, including all that's before the house, and 50 ft along the side 4–5.
  With the deed's last two calls written as one, `W 200`, it is flagged, at 22.00 ft.
- Seen: "Meets the required distances", with no warning. D–E is paired only with 4–5, and is given as a
  side that needs 10.00 ft, at 22.00 ft. The house stands on the shaded ground. It's cleared with no
  hold too, where the four-call deed is flagged.

**2. A stake halfway along a side turns the deed upside down, and clears a house that's too close.**

- Input: the deed is `N 75 / N 75 / E 97 / S 1°09' E 150.03 / W 100`, and the survey is
  `N 150 / E 100 / S 75 / S 75 / W 100`. So the deed has a stake on the west side, the survey has a pin
  on the east, and the deed's northeast corner is 3 ft short. The house is 49 ft along 2–3 and 11 ft in.
- Right: the same north, a strip on the east side, and flagged, at 8.21 ft from the deed's line. That's
  what the page says when the deed's first two calls are written as one, `N 150`, which is the same land.
- Seen: "The deed's north is 180°00' west of the survey's", the strip is on the west side, and the banner
  says "Meets the required distance", at 10.99 ft. "North and corners" does warn that this is more than a
  compass would explain. But the clerk can't put it right, since A is only offered on 3, and not on 1.
- The deed `N 75 / N 75 / E 100 / S 150 / W 100`, which is that survey's very land, is turned 180° too.

**3. Land that a deed excepts is ignored, or is drawn as a call.**

- Input: both are the small lot, and the deed has one more line,
  `containing 15,000 square feet, excepting the west 10 feet thereof`. The house is 50 ft along 1–2 and
  12 ft in.
- Right: that passage is refused, as it is when it's on the last call's line. The deed leaves out a strip
  of 1,500 sq ft, and the house is 2 ft from it.
- Seen: the line is skipped without a word. "Both describe the same land", and the house is cleared.
- With only `excepting the west 10 feet thereof` on that line, it's drawn as a fifth call, due west. The
  deed then "does not close", and the clerk is told to look for a call that was left out.

**4. The part of a distance that's in words is dropped.**

- Input: the deed is `N 150 / E 100 feet six inches / S 150 / W 100 feet six inches`, and the survey is
  `N 150 / E 100.5 / S 150 / W 100.5`. The house is 50 ft along 1–2 and 10 ft in.
- Right: refused, as README.md says of a distance that's partly in words, and as "120 feet and six
  inches" is. Written in figures, it has no strip, and the house is cleared.
- Seen: the lines are read as 100 ft and the deed closes. A strip of 75 sq ft is listed, and the house is
  flagged.
- Likewise `one mile and 20 chains` is read as 1,320 ft and not 6,600, `a chain and 20 links` as 13.20 ft,
  `6 rods and a foot` as 99 ft, and `12 rods & a half` as 198 ft.

**5. A surveyor's "(M&R)", for measured and record, is read as meters.**

- Input: the deed is the small lot, and the survey is `N 0° E 150.00 (M&R) / N 90° E 100.00 (M&R) /
  S 0° E 150.00 (M&R) / N 90° W 100.00 (M&R)`.
- Right: refused, as README.md says of "(M)" after a figure with no unit, or else read as feet.
- Seen: the survey closes with 161,459 sq ft, and 146,459 sq ft is "only in the survey".
- `100 m.o.l.`, for more or less, is read as 328.08 ft too.

**6. Three more wordings are neither read as written nor refused.** README.md says that a call is one or
the other, and doesn't list these among those that are known to be misread.

- `thence N 10° E crossing a creek at 40 poles to a white oak` is read as 660 ft long. Its only figure
  places the creek, and README.md says that such a call is refused.
- `Beginning at a stone and going 150 feet north to a pin / E 100 / S 150 / W 100` loses its first call,
  and "does not close" by 150 ft. It's refused with "running" for "going".
- `On the north 100 feet by Smith; on the east 110 feet by Jones; on the south 100 feet by Main Street;
  on the west 110 feet by Brown` names each side, and not its direction. It's drawn as north 100, east
  110 and so on. Against the same lot, `N 110 / E 100 / S 110 / W 100`, its north is "90°00' east".

### For the owner to decide

Each of these follows a rule as it's written, and can clear a building that a surveyor might not.

1. **Should a deed with a wide gap be flagged while two corners are held?** The deed is
   `N 1000 / E 100 / S 998 / W 100`, with a gap of 2 ft, and the survey is
   `N 1°09' E 1000 / E 100 / S 1°09' W 1000 / W 100`. The house is 900 ft along 1–2 and 55 ft in. With A
   on 1 and D on 4, it's cleared. If the third call should be `S 1000`, it isn't even within the deed's
   lines. That breaks "No building is cleared that a closed outline's gap of over a foot could put too
   close". Only README.md's Limits warns of it, and the page doesn't.
2. **Should the survey's wide gap count at the deed's lines too?** The building is placed from a survey
   line, so that gap can move it. The deed is `N 5280 / E 5276 / S 5280 / W 5276`, and the survey is
   `N 5280 / E 5278 / S 5280 / W 5280`. The house is 500 ft along 3–4 and 12 ft in, with A on 1. It's
   cleared. If the survey's second call should be `E 5280`, it's 8.00 ft from the deed's line. That breaks
   the same rule.
3. **Should two held corners clear a house that either alone flags?** The deed is
   `N 150 / E 96 / S 150 / W 96`, and the survey is the small lot. A house 76 ft deep is 50 ft along 1–2
   and 12 ft in. It's flagged at 8.00 ft with A on 1, and with D on 4. With both, it's cleared at 10.00.
4. **The page still picks a side without a warning,** which an earlier ticket accepted. The survey is the
   small lot, and the house is 50 ft along 1–2 and 12 ft in. The deed
   `N 150 / S 89°17' E 96.01 / S 148.8 / W 96` clears it. With the west side 1.2 ft short in place of the
   east, it's flagged at 8.00 ft.

Three other limits in README.md were tried, and are as it says. `along Avenue E 120 feet` is misread. The
same swap in two opposite sides shows as a strip. An edit that leaves a deed of 99 calls open took 10 s.
