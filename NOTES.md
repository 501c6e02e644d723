# Notes

## Rules that must always hold
1. Ordinary and special trays add up exactly to each cabin's confirmed total, and no number of trays is negative.
2. Special meals are counted once, inside the airline's figure or on top of it, as its profile says.
3. Crew trays never count toward a passenger cabin.
4. No meal is dropped silently. A message is refused unless it names a leg and can be read in full, and every cabin that a message mentions is confirmed or held.
5. An amendment repeated under the same number is applied once, and the order of arrival changes nothing.
6. A missing amendment blocks every count that no later replacement has restated. Whatever it turns out to say, what was confirmed without it is still right: a `CANCELLED` leg stays so, and a COMPLETE order stays so, with the same trays.
7. Once an undisputed amendment has restated a leg in full or cancelled it, nothing earlier changes or blocks that leg's counts, whether it's late, lost or disputed.
8. No tray is confirmed on a `CANCELLED` leg, or on any leg unless the order lists it or an undisputed amendment marks it `NEW`.
9. A bare number on a `NEW` leg is never added to meals that are already there.
10. A figure on the sheet is the whole day's, and counts each tray once, under its own date, service and cabin. So there's no figure that leaves out a held cabin or meals that a lost amendment may have ordered, and none at all while anything is held as `LEG NOT ORDERED`.
11. A call gives the same answer in a burst as it does alone, however many are made at once.
12. Go's `Reason` values are never renumbered, since callers may have stored them.

## Other rules
### Reading
- A line ends with LF or CR LF, so `ReadHeading` refuses a heading that only has spaces or a CR after it. It refuses `ORDER A7 FULL` too.
- A count or an amendment number is at most 4,294,967,295. A two-digit year is from 2000 to 2099. A reference is made of letters, digits and `-/._`. QX0417 is the same flight as QX417.
- A cabin may take several lines of a message, but a message that gives the same count twice is refused. So is an order that has a change in it, and a flight of another airline.
- Unless the message marks the leg `CANCEL`, each of a leg's lines needs meals below it, even a second one that only adds `FULL`.
- A change on a `FULL` leg, or a meal on a `CANCEL` leg, is refused at its own line, even if the mark comes further down. A leg with both marks is refused at the second. A mark that's given twice on one line is refused.
- A refusal names one fault. It's in the order, or else in the first amendment in the caller's list that has any. The heading is checked first, then `END`, and then the lines from the top, except that a leg's line that can't be read is reported before a lack of meals on the leg above it. A bare number beside `=` or `ONLY` comes last, and the first such number is named.

### Counting
- A count that's never been given is 0, and the crew's special meals follow the same rule as the passengers'.
- A count that a change takes below zero, or that may be a repeat, stays unknown for that reason until it's replaced, whatever later changes do. Too many special meals only matter after the last amendment.
- Two copies of an amendment are the same if they give the same changes, replacements, `ONLY`s and marks, however they're spelled or laid out. So -0 is the same as +0, and where a bare number is a change, 180 is the same as +180 unless its leg is marked `NEW`. A mark or an `ONLY` that only one copy has makes a dispute, even where it adds nothing. A further copy doesn't settle a dispute, so the caller has to drop the wrong one.
- A disputed amendment orders no leg, even one that all of its copies mark `NEW`. A loss, a cancellation or a whole order doesn't undo a `NEW` in another amendment.

### Listing
- Legs are listed by date, and then alphabetically by flight and route, which needn't be the order in which they're flown. A cabin that's been cancelled is listed with a total of 0.
- A held cabin lists each special meal that a message has named for it, even at 0, until an `ONLY`, a `FULL` or a cancellation leaves it out. A loss after that lists it again, as `?`.
- The cabins of a leg whose cancellation is held are held too, for the same reason.
- A held cabin holds its line of the sheet even if its counts are 0. The sheet doesn't list lost amendments or cancellations, so if all of its lines are left out, either shows only as PARTIAL.
