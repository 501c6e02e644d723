# Notes

## Open questions
1. The ticket for the cooks' sheet doesn't say what a PARTIAL order's should show. A sum that left out a held cabin would look like the whole day's, so for now that line is `HELD`, with no figures. Should it also give the trays that are confirmed so far, as a minimum?
2. A lost amendment may have added a leg on any date. So for now it holds every line of the sheet until a whole order supersedes it, even if each cabin in hand has been restated and confirmed. Is that too strict for the cooks?

## Rules that must always hold
1. Ordinary and special trays add up exactly to each cabin's confirmed total, and no number of trays is negative.
2. Special meals are counted once, inside the airline's figure or on top of it, as its profile says.
3. An amendment repeated under the same number is applied once, and the order of arrival changes nothing.
4. A missing amendment blocks every count that no later replacement has restated. Whatever it turns out to say, what was confirmed without it is still right.
5. No meal is dropped silently. Every cabin that a message mentions is confirmed or held, and a message that can't be read in full is refused.
6. Crew trays never count toward a passenger cabin.
7. A message that names no leg is never accepted.
8. No tray is confirmed on a leg unless the order lists that leg or an undisputed amendment marks it `NEW`.
9. Once an undisputed amendment has restated a leg in full or cancelled it, nothing earlier changes or blocks that leg's counts, whether it's late, lost or disputed.
10. A leg that's shown as `CANCELLED` has no trays.
11. Whatever a missing amendment turns out to say, a leg that was `CANCELLED` without it stays so, and an order that was COMPLETE stays so, with the same trays.
12. Each tray on the sheet is counted once, under its own date, service and cabin.
13. A figure on the sheet is the whole day's. It never leaves out a held cabin, or meals that a lost amendment may have ordered.
14. A call gives the same answer in a burst as it does alone, however many are made at once.
15. A bare number on a `NEW` leg is never added to meals that are already there.
16. The sheet gives no figure while anything is held as `LEG NOT ORDERED`.

## Other rules
- The library reads one format of its own, and the airline's profile supplies the codes and the conventions.
- A replacement restates just the counts that it names, unless its leg or its heading is marked `FULL`. Restating a cabin's figure leaves its special meals alone, since a kosher meal would otherwise be dropped without anyone having said so. `ONLY` says that there are no others.
- After a missing amendment, a cabin is held until all of its counts have been restated, since the lost one may have ordered a special meal that nothing else mentions. The counts that stand are reported with it.
- If two amendments have the same number and say different things, neither is trusted. The number is reported as disputed, and blocks counts as a missing one does.
- The messages can't show that the last amendment was lost. The caller may pass the highest number that it knows was sent, and the confirmation names the last amendment that it covers.
- Unless the message marks the leg `CANCEL`, each of a leg's lines needs meals below it, even a second one that only adds `FULL`. Otherwise it might cancel the leg, share the next leg's meals, or say that nothing has changed.
- A change on a `FULL` leg, or a meal on a `CANCEL` leg, is refused at its own line, even if the mark comes further down. A leg with both marks is refused at the second. A mark that's given twice on one line is refused, as `NEW NEW` is.
- If several bare numbers stand beside an `=` or `ONLY`, the refusal names the first in the message. Any other fault in the message is reported before it, even one further down, since a damaged line may have held the leg's `FULL`.
- `ReadHeading` refuses `ORDER A7 FULL`, and doesn't say whether an amendment's heading has `FULL`.
- A confirmation is PARTIAL while any amendment is missing or disputed, even if every listed cabin has been restated, since the lost one may have added a cabin or a leg. Only a later, undisputed amendment with `FULL` on its heading supersedes it.
- Two copies of an amendment are the same if they give the same changes, replacements and `ONLY`s, and have the same `NEW`, `FULL` and `CANCEL` marks, however they're spelled or laid out. So -0 is the same as +0, and where a bare number is a change, 180 is the same as +180 unless its leg is marked `NEW`. But a mark or an `ONLY` that only one copy has makes a dispute, even where it adds nothing, as a leg's `FULL` under a `FULL` heading does. A further copy doesn't settle a dispute. The caller has to drop the wrong one.
- A disputed amendment orders no leg, even one that all of its copies mark `NEW`. A loss, a cancellation or a whole order doesn't undo a `NEW` in another amendment.
- A whole order has to repeat a `NEW` that was lost. Otherwise that leg is held as `LEG NOT ORDERED`, though the loss is `SUPERSEDED`.
- A count that a change takes below zero, or that may be a repeat, stays unknown for that reason until it's replaced, whatever later changes do. Too many special meals only matter after the last amendment.
- A count that's never been given is 0.
- A held cabin lists each special meal that a message has named for it, even at 0, until an `ONLY`, a `FULL` or a cancellation leaves it out. A loss after that lists it again, as `?`.
- The cabins of a leg whose cancellation is held are held too, for the same reason.
- The crew's special meals follow the same rule as the passengers'.
- A line ends with LF or CR LF, so `ReadHeading` refuses a heading that only has spaces or a CR after it.
- A cabin may take several lines of a message, but a message that gives the same count twice is refused. So is an order that has a change in it, and a flight of another airline.
- A count or an amendment number in a message is at most 4,294,967,295. A two-digit year is from 2000 to 2099. A reference is made of letters, digits and `-/._`. QX0417 is the same flight as QX417.
- Legs are listed by date, and then alphabetically by flight and route, which needn't be the order in which they're flown. A cabin that's been cancelled is listed with a total of 0.
- A held cabin holds its line of the sheet even if its counts are 0, and the line gives the first reason that applies to any of its cabins. A line whose cabins are all confirmed at 0 is left out, even after a loss.
- The sheet doesn't list lost amendments or cancellations. So if all of its lines are left out, a loss or a held cancellation shows only as PARTIAL.
