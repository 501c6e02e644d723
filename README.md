# Flight meal orders
A library, written in Stet and called from Go, that reads an airline's meal order with its amendments and confirms the ordinary, special and crew trays for each leg, service and cabin. It also adds them up by the day, on a sheet for the cooks. It keeps no state. The caller keeps the mailbox, and passes all of an order's messages each time.

## Try it
You need Stet, Go and a C compiler.

    stet release --lib c mealorders.stet -o hosts/go/lib
    cd hosts/go/cmd/confirm
    go run . sample/profile.json sample/order.txt sample/amd1.txt sample/amd2.txt

That prints:

    CONFIRM A7 THROUGH AMD 2 COMPLETE
    QX417/08JAN27 LHR-JFK
    DIN J TOTAL 40 ORDINARY 38 VGML 2
    DIN Y TOTAL 207 ORDINARY 193 CHML 4 VGML 10
    DIN CREW TOTAL 13 ORDINARY 13
    END

Leave out sample/amd1.txt, and only the cabin that amendment 2 restates in full is confirmed:

    CONFIRM A7 THROUGH AMD 2 PARTIAL
    MISSING AMD 1
    QX417/08JAN27 LHR-JFK
    DIN J TOTAL 40 ORDINARY 38 VGML 2
    DIN Y HELD (MISSING AMENDMENT) TOTAL ? CHML ? VGML ? OTHERS ?
    DIN CREW HELD (MISSING AMENDMENT) TOTAL 13 OTHERS ?
    END

`?` is a count that isn't known, and `OTHERS ?` means that there may be special meals that no message in hand mentions. Copies of an amendment that say different things are listed as `DISPUTED AMD`, and hold cabins as a missing one does. A cabin is also held if it's on a `LEG NOT ORDERED`, if a change took a count `BELOW ZERO`, if a bare number on a `NEW` leg `MAY BE A REPEAT`, or if it has `TOO MANY SPECIALS` for the total that includes them. The reason that's given is the first that applies, in that order, after `MISSING AMENDMENT`.

## The cooks' sheet
With `-sheet`, the command prints each day's trays in place of the confirmation, and exits with the same code:

    go run . -sheet sample/profile.json sample/two-days.txt

That order has two legs on 08JAN27 and one on 09JAN27:

    SHEET A7 COMPLETE
    08JAN27
    DIN J TOTAL 42 ORDINARY 41 KSML 1
    DIN Y TOTAL 350 ORDINARY 334 CHML 4 VGML 12
    DIN CREW TOTAL 10 ORDINARY 10
    BRK CREW TOTAL 22 ORDINARY 22
    09JAN27
    DIN Y TOTAL 180 ORDINARY 180
    END

A leg belongs to the date in its line. A special meal or a line with no trays is left out, and so is a date with no lines.

A figure covers all of this order's legs on that date. If it isn't known, the line has no figures, as in `DIN Y HELD (BELOW ZERO)`, and the confirmation says what to ask the airline.
- A held cabin holds the line for its date, service and cabin. The other lines keep their figures, except in the two cases below.
- A missing or disputed amendment holds every line until it's superseded, since it may have added a leg on any date. It may also have ordered for a line or a date that isn't on the sheet.
- Otherwise, while any cabin or cancellation is held as `LEG NOT ORDERED`, every line is held for that reason, since nobody can tell which leg was meant.

**If a sheet is PARTIAL, read the confirmation before cooking from it.** A line whose cabins are all confirmed at 0 is left out even then. So if a whole order mistypes the date of a day's only flight, that day isn't on the sheet.

## Calling it from Go
hosts/go is the Go module `mealorders`. Build the library as above, and point a `replace` line in your go.mod at that folder.

```go
profile := mealorders.Profile{
	Airline:        "QX",
	SpecialRule:    mealorders.SpecialsIncluded, // or SpecialsAdded
	AmendmentStyle: mealorders.Changes,          // or Replacements
	Services:       []string{"DIN", "BRK"},
	Cabins:         []string{"F", "J", "Y"},
	Specials:       []string{"VGML", "KSML", "CHML"},
}
confirmation, err := mealorders.Confirm(profile, order, amendments, 0)
if err != nil {
	return err
}
fmt.Print(confirmation.Text)
for _, line := range confirmation.Cabins {
	if line.Trays == nil {
		fmt.Println("ask the airline about", line.Leg.Flight, line.Service, line.Cabin)
	}
}
```

Any number of goroutines may call at once. One call runs on each core, and the others wait their turn, so even `ReadHeading` can wait behind a burst of large orders.

`Cancellations` has each leg whose line ends in `CANCELLED` or `CANCEL HELD`, which includes every leg that has no cabins. `Missing` and `Disputed` have every lost number, and those below `SupersededBelow` are superseded. So go by `Complete`: an order can be complete with numbers in those lists, and partial with none there and no cabin held.

`MakeSheet` takes the same arguments as `Confirm`, and gives the same errors. Its `Sheet` has the `Text`, and `Lines` that each have a `Date`, a `Service` and a `Cabin`. A line's `Trays` is nil if it's held, and then `Held` says why. Here too, go by `Complete`.

In the data of both, each service, cabin and special meal is spelled as the profile first lists it, so you can look meals up by your own codes. The crew is always `CREW`, and the `Text` is in upper case.

`ReadHeading` gives a message's order reference and amendment number, for filing it, whatever is wrong below the heading. It refuses a heading that has no line end after it, since `AMD A7 1` may be all that's left of `AMD A7 12`. Ask the airline which message that was. Other damage to a number or a reference can't be seen if it leaves one that can be read, as when 12 arrives as 13, or as 2.

If a message can't be read, `Confirm` returns a `*MessageError` that says where. To go on without a bad amendment, leave out every copy of it, and pass its number as the last argument, or the highest if there are several. It then counts as missing even if it was the latest. A readable copy that you leave in is trusted, though the bad one may have said something else, so only keep it if the airline says that it's the right one.

## Messages
    ORDER A7                        AMD A7 2
    QX417/08JAN27 LHR-JFK           QX417/08JAN27 LHR-JFK
    DIN J 42 VGML 2 KSML 1          DIN J =40 VGML =2 ONLY
    DIN Y 210 VGML 9 CHML 4         DIN Y +3
    DIN CREW 12                     DIN CREW =13
    END                             END

- The first line gives the order's reference, and an amendment's number, from 1. The last is `END`. Case, blank lines and extra spaces don't matter.
- A message needs at least one leg. An airline with nothing to change can send a leg with `DIN Y +0`.
- A leg's line applies to the lines below it, up to the next leg, and there has to be at least one unless the leg is marked `CANCEL`. Each of those has a service, a cabin or `CREW`, the cabin's figure if it's given, and then any special meals with their counts. The codes have to be in the profile.
- An amendment that adds a leg ends the leg's line with `NEW`, as in `QX417/09JAN27 LHR-JFK NEW`. That restates no count, and it's harmless in the order. If a message gives a leg's line twice, one `NEW` is enough. A new service, cabin or special meal needs no mark.
- The profile says whether the figure is the cabin's total, with the special meals included, or its ordinary meals, with the special meals added.
- In an amendment, `+3` and `-3` are changes, `=40` is a replacement, and the profile says which a bare `40` is. Counts that aren't named stay as they were.
- Where a bare number is a change, one above 0 on a leg that its amendment marks `NEW` gives a count its first meals. If the count is already above 0, it could be a repeat or more meals. So the count is unknown until it's replaced, and its cabin is `HELD (MAY BE A REPEAT)`. That goes for a leg that's already ordered too.
- `ONLY` says that the cabin has no special meals besides those that this message names. So `DIN Y =0 ONLY` cancels a cabin.
- Where a bare number is a change, an amendment is refused if it gives a cabin both a bare number and an `=` or `ONLY`, even on separate lines, as in `DIN Y =210 VGML 9` or `DIN Y 0 ONLY`. Each of that cabin's numbers needs `+`, `-` or `=`. A cabin here is one at one service on one leg, and the rule doesn't apply under `FULL`.

## Restating and cancelling
An amendment can have three more marks, which an order can't.

| Mark | Meaning |
|-|-|
| `QX417/08JAN27 LHR-JFK FULL` | The message gives all of the leg's meals. Every count that it doesn't give becomes 0, in every service and cabin, crew too. A bare number is a replacement, and a change is refused, even `+0`. |
| `QX417/08JAN27 LHR-JFK CANCEL` | Every count on the leg becomes 0. The message can't also give the leg meals or mark it `FULL`. A later amendment can give it meals again, counting from 0. |
| `AMD A7 5 FULL` | The message gives the whole order. Each leg with meals is `FULL`, and every other leg is cancelled. It still has to name a leg, and may use `CANCEL`. |

No earlier loss blocks a leg that's been restated or cancelled, but only a whole order stops a loss from making the order PARTIAL. Here amendment 2 is a whole order that moves the flight to the next day:

    CONFIRM A7 THROUGH AMD 2 COMPLETE
    MISSING AMD 1 SUPERSEDED
    QX417/08JAN27 LHR-JFK CANCELLED
    DIN Y TOTAL 0 ORDINARY 0
    QX417/09JAN27 LHR-JFK
    DIN Y TOTAL 200 ORDINARY 191 VGML 9
    END

**Tell airlines to repeat `NEW` in a whole order,** on every leg that the original order didn't list. If the amendment that added a leg was lost, a whole order has to repeat its `NEW`, or the leg is held as `LEG NOT ORDERED`. Repeating one that did arrive is harmless.

**Check a whole order's number.** One that's mistyped too high supersedes later amendments too. If 5 arrives as 50, then 6 and 7 change no count when they come, and the order can still be COMPLETE. The only sign is a run such as `MISSING AMD 8-49 SUPERSEDED`, which is on the confirmation and not on the sheet.

- No mark orders a leg, or stops its being ordered. That takes `NEW`, before or after the leg's mark.
- If a message gives a leg's line twice, a mark on either covers both.
- Copies that differ in their marks are disputed, and a disputed amendment restates and supersedes nothing.

A confirmation lists every leg that a message names, even with no cabins. Take the highest amendment in hand that names a leg or cancels it. If any copy of it cancels the leg, the leg's line ends in the first of these that applies, and either hold makes the order PARTIAL:
1. `CANCEL HELD (MISSING AMENDMENT)`, if that amendment or a later one is missing or disputed.
2. `CANCEL HELD (LEG NOT ORDERED)`, if it says `CANCEL` of a leg that isn't ordered. The date may be a slip, and the real flight still catered.
3. `CANCELLED`. The leg's cabins are confirmed at 0, even if it was never ordered.

## A leg that wasn't ordered
A leg is ordered if the order lists it, or if an undisputed amendment marks it `NEW`, before or after the amendments that give its counts. Its date, flight and route all have to match. Any other leg may be a typing slip, so unless it's `CANCELLED`, the order is PARTIAL, and every cabin on that leg is held, even the crew or one at 0:

    QX417/09JAN27 LHR-JFK
    DIN Y HELD (LEG NOT ORDERED) TOTAL 190

Nobody can tell which leg was meant, so the other legs are still confirmed, and the one that was meant keeps its old meals, or is cancelled if the slip was in a whole order. The sheet gives no figures until the hold is cleared. A slip can't be seen at all if it names another leg that's ordered, or is marked `NEW`.

Ask the airline. There are three ways to clear the hold:
- If the leg was a slip, pass a corrected copy of the amendment in place of the wrong one. If you pass both, they're disputed.
- If the leg is real, a later amendment can send it again, marked `NEW FULL`. Or it can mark it `NEW` with `DIN Y +0`, and all the counts that were given for the leg then stand.
- A later whole order withdraws the leg by leaving it out. Marking it `CANCEL` doesn't.

**Tell airlines to resend a held leg with `NEW FULL`.** Where a bare number is a change, the same numbers with `NEW` alone are held as `MAY BE A REPEAT`. A repeat without `NEW` can't be seen, and nor can one with `+`: under a new amendment number, its meals are added again.

## What's proved
The rules below hold for any messages, within these limits:
- **Reading and writing are only tested.** The proofs start from the messages as they were read, and end at the data that `confirm`, `is_complete` and `make_sheet` return. They'd hold even if every leg and count were misread, or every message refused. They say nothing of a call that panics.
- **"What the airline sent" is what it typed, and not what it meant.** A mistyped date, flight, count or amendment number can give wrong trays, even on a COMPLETE order. The rules that use those words also assume that no message was altered on its way, unless its number is disputed.
- **They stop at the last amendment that's known of.** If a later one was lost and the caller doesn't say so, the order can be COMPLETE without it.

Here an amendment is *lost* if it's missing or disputed, and a cabin means one cabin at one service on one leg. The claims are in mealorders.stet, proved.stet, src/reader.stet, src/confirmations.stet and src/sheets.stet.

### Messages
- An order is refused just when one of its messages can't be read. The reader finds at least one leg in each message that it accepts.
- No amendment is skipped. The confirmation runs through the highest number that arrived, or that the caller says was sent.
- Repeating amendments, or changing the order in which they arrive, changes no count, nor which legs are ordered or cancelled.

### Trays
- Ordinary and special trays add up exactly to each confirmed total. None is negative, and no special meal is listed twice.
- Each count comes from applying the amendments to the order by number, starting again from 0 where its leg is restated or cancelled. The airline's figure is the total if specials are included, and the ordinary trays if they're added.
- Once it's been read as a bare change above 0 on a `NEW` leg, a number is never added to meals that are already there. That count is unknown until it's replaced. Telling which numbers those are is only tested.
- No meal for the crew or for another cabin enters a cabin's counts.
- No tray is confirmed on a leg unless the order lists it or an undisputed amendment marks it `NEW`.
- Every cabin on a `CANCELLED` leg is confirmed with no trays.

### What a confirmation lists
- Each leg that a message names is listed, and no other. Legs are in order of date, flight and route, each with its lines together.
- Each cabin that a message mentions has exactly one line, and no other has any. There's always at least one.
- Cancellations follow the three numbered rules under "Restating and cancelling".
- The missing amendments are just those that never arrived, and the disputed ones just those whose copies differ. Both lists are in order. Those below the last undisputed whole order are superseded.
- A cabin is held only if a count isn't known, its leg is neither ordered nor `CANCELLED`, or its special meals don't fit. The first reason that applies is given.
- A held cabin shows every count that's known. A special meal that it doesn't list is 0, or unknown if the line has `OTHERS ?`.
- An order is COMPLETE just when every lost amendment is superseded, and no cabin or cancellation is held.

### Lost amendments
- A lost amendment blocks each count until a later, undisputed amendment replaces that count, or restates or cancels its leg. A cabin with a blocked count is held. If nothing is lost, or every loss is superseded, no cabin is held for a missing amendment.
- Once an undisputed amendment has restated or cancelled a leg, nothing earlier changes the leg's counts. The leg can still be held as `LEG NOT ORDERED`, as when its `NEW` was lost.
- A count that's shown in spite of a loss is what the airline sent, counting the lost amendments too. A cabin that's confirmed with trays is on a leg that the airline ordered.
- A COMPLETE order has just the meals that the airline sent.
- Whatever a lost amendment says when it arrives, a `CANCELLED` leg stays so, and a COMPLETE order stays so, with the same trays. A cabin that only the late amendment mentions is added at 0.

### The sheet
- There's a sheet just when there's a confirmation. It has the same reference and last amendment, and is COMPLETE just when the confirmation is.
- A date, service and cabin has one line if it's held or has trays on any of that date's legs, and otherwise has none. Dates are in order.
- A line's total, ordinary trays and special meals are the sums of the confirmation's for that date, service and cabin. They add up, and no special meal is listed twice.
- A line is held just when one of its cabins is, a lost amendment isn't superseded, or any cabin or cancellation is held as `LEG NOT ORDERED`. The first reason that applies is given.
- If the sheet has any figure, each leg that a message names is ordered or `CANCELLED`.
- Even on a PARTIAL sheet, a figure is what the airline sent for all of the order's legs on that date, counting any lost amendments.
- A COMPLETE sheet has no held line, and has just the meals that the airline sent. A PARTIAL one may lack whole lines or dates.

## What's only tested
- **Reading the messages,** including which are refused, which marks a leg or a heading has, and which leg, cabin and sign a count has. tests/reading.tests reads generated amendments in many layouts, checks that no line is passed over, and damages one at every position. It also cuts generated headings at every position. tests/marks.tests has the cases for `FULL` and `CANCEL`, and tests/model.tests sends those marks in many layouts. tests/bare_numbers.tests sends bare numbers on `NEW` legs after generated amendments, and checks which generated mixes of signs and `ONLY` are refused.
- **Writing the text,** including which lines end in `SUPERSEDED` or a cancellation, the order of services, cabins and special meals, and which unknown special meals a held cabin names before `OTHERS ?`. tests/model.tests compares the whole text of generated confirmations, over several legs and services, with a plain model's. tests/profiles.tests does so for one cabin, with generated codes and counts of any size.
- **The sheet's text,** the order of its services, cabins and special meals, that a special meal with no trays is left out, and that its refusal is the same as the confirmation's. tests/sheets.tests has the cases, and tests/model.tests compares generated sheets with the model's confirmation, added up from its text.
- **The spelling of codes** in the data. tests/profiles.tests generates profiles that list each code twice, in any case.
- **The Go wrapper and the command.** Their tests, which test/hosts.sh runs, compare the fields of generated confirmations and sheets with their text, and include orders of 100,000 legs with as many cancellations or whole orders, or added up on one line. They also check that bursts of thousands of calls get the answers that they would alone, on few threads and every core.

## What's checked at run time
Overflow is checked on every call, and would take millions of the largest changes to one count, or of the largest counts on one line of a sheet. So are a few things that only a bug could break, such as that each service and cabin that was read is in the profile, and that in an amendment that was read, a `FULL` leg has meals and a `CANCEL` leg has none. The proofs rely on that last check. If a check fails, Go gets an error and no confirmation or sheet.
