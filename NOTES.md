# Notes

## Rules that must always hold
1. Ordinary and special trays add up exactly to each cabin's confirmed total, and no number of trays is negative.
2. Special meals are counted once, inside the airline's figure or on top of it, as its profile says.
3. Crew trays never count toward a passenger cabin.
4. No meal is dropped silently. A message is refused unless it names a leg and can be read in full, and every cabin that a message mentions is confirmed or held.
5. An amendment repeated under the same number is applied once, and the order of arrival changes nothing.
6. A missing amendment blocks every count that no later replacement has restated. Whatever it turns out to say, what was confirmed without it is still right: a `CANCELLED` leg stays so, and a COMPLETE order stays so, with the same trays.
7. Once an undisputed amendment has restated a leg in full or cancelled it, nothing earlier changes or blocks that leg's counts, whether it's late, lost or disputed.
8. No tray is confirmed on a `CANCELLED` leg, or on any leg unless the order lists it or an undisputed amendment marks it `NEW`.
9. A bare number on a `NEW` leg is never added to meals that are already there.
10. A figure on the sheet is the whole day's, and counts each tray once, under its own date, service and cabin. So there's no figure that leaves out a held cabin or meals that a lost amendment may have ordered, and none at all while anything is held as `LEG NOT ORDERED`.
11. A call gives the same answer in a burst as it does alone, however many are made at once.
12. Go's `Reason` values are never renumbered, since callers may have stored them.

## Other rules
### Reading
- Case, blank lines and extra spaces don't matter. A line ends with LF or CR LF. Every service, cabin and special meal has to be in the profile, and every flight has to be the airline's.
- A count or an amendment number is at most 4,294,967,295, and amendments count from 1. A two-digit year is from 2000 to 2099. A reference is made of letters, digits and `-/._`. QX0417 is the same flight as QX417.
- An order can't have a change, `FULL` or `CANCEL`. `NEW` is harmless in one.
- A leg's line applies to the lines below it, up to the next leg. There has to be at least one unless the message marks the leg `CANCEL`, even below a second line that only adds `FULL`. An airline with nothing to change can send `DIN Y +0`.
- A cabin may take several lines, but a message that gives the same count twice is refused.
- A mark on any of a leg's lines covers them all. A mark that's given twice on one line is refused, and a leg with both `FULL` and `CANCEL` is refused at the second.
- Under `FULL`, a bare number is a replacement. A change there, even `+0`, or a meal on a `CANCEL` leg, is refused at its own line, even if the mark comes further down. A whole order may use `CANCEL`.
- Where a bare number is a change, an amendment is refused if it gives one cabin, at one service on one leg, both a bare number and an `=` or `ONLY`, even on separate lines.
- A refusal names one fault. It's in the order, or else in the first amendment in the caller's list that has any. The heading is checked first, then `END`, and then the lines from the top, except that a leg's line that can't be read is reported before a lack of meals on the leg above it. A bare number beside `=` or `ONLY` comes last, and the first such number is named.
- `ReadHeading` ignores whatever is wrong below the heading. It refuses a heading that has no line end after it, since `AMD A7 1` may be all that's left of `AMD A7 12`.

### Counting
- A count that's never been given is 0, and the crew's special meals follow the same rule as the passengers'.
- Where a bare number is a change, one above 0 on a leg that its amendment marks `NEW` gives a count its first meals. If the count is already above 0, it may be a repeat, even on a leg that was already ordered.
- A count that a change takes below zero, or that may be a repeat, stays unknown for that reason until it's replaced, whatever later changes do. Too many special meals only matter after the last amendment.
- After a loss, a cabin is held until all of its counts are restated, which takes `ONLY`, `FULL` or a cancellation, since the lost amendment may have ordered any special meal.
- Two copies of an amendment are the same if they give the same changes, replacements, `ONLY`s and marks, however they're spelled or laid out. So -0 is the same as +0, and where a bare number is a change, 180 is the same as +180 unless its leg is marked `NEW`. A mark or an `ONLY` that only one copy has makes a dispute, even where it adds nothing. A further copy doesn't settle a dispute, so the caller has to drop the wrong one.
- A disputed amendment restates, supersedes and orders nothing, even a leg that all of its copies mark `NEW`.

### Legs
- A leg's date, flight and route all have to match. `NEW` orders it, before or after the amendments that give its counts, and restates no count. No other mark orders a leg, and no loss, cancellation or whole order undoes a `NEW` in another amendment. A new service, cabin or special meal needs no mark.
- Every cabin on a leg that's neither ordered nor `CANCELLED` is held, even the crew or one at 0, and the other legs are still confirmed. A later whole order withdraws such a leg by leaving it out, and marking it `CANCEL` doesn't.
- Take the highest amendment in hand that names a leg or cancels it. If any copy of it cancels the leg, the leg's line ends in the first of these that applies, and its cabins are held for the same reason or confirmed at 0:
  1. `CANCEL HELD (MISSING AMENDMENT)`, if that amendment or a later one is lost.
  2. `CANCEL HELD (LEG NOT ORDERED)`, if it says `CANCEL` of a leg that isn't ordered.
  3. `CANCELLED`, even if the leg was never ordered.

### Results
- A confirmation runs through the highest number that arrived, or that the caller says was sent. It lists lost amendments in order, even those that are superseded.
- Legs are listed by date, and then alphabetically by flight and route, even if they have no cabins. Services and cabins are in the profile's order, with the crew last. A cabin that's been cancelled is listed with a total of 0.
- A held cabin lists each special meal that a message has named for it, even at 0, until an `ONLY`, a `FULL` or a cancellation leaves it out. A loss after that lists it again, as `?`. One that it doesn't list is 0, unless the line has `OTHERS ?`.
- On the sheet, dates are in order, and a leg belongs to the date in its line. A held cabin holds its line even if its counts are 0, and the line gives the first reason that applies.
- The sheet leaves out a special meal with no trays, a line whose cabins are all confirmed at 0, and a date with no lines, even when it's PARTIAL. So if a whole order mistypes the date of a day's only flight, that day isn't on it. It doesn't list lost amendments or cancellations.
- In the data, each service, cabin and special meal is spelled as the profile first lists it. The crew is always `CREW`, and the text is in upper case.
- One call runs on each core and the others wait their turn, so even `ReadHeading` can wait behind a burst.
- The command exits with 0 for a COMPLETE order, 1 for a PARTIAL one and 2 if there's no answer, with or without `-sheet`. If a file can't be read, it names the file on standard error, and prints nothing else.
