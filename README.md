# Flight meal orders
Airlines send a caterer short text orders for meals, and then amend them. This library reads an order with its amendments, and confirms how many ordinary, special and crew trays to make for each leg, service and cabin. Where it can't be sure of a number, it holds that cabin and says why. It can also add up each day's trays on a sheet for the cooks.

It's written in Stet and called from Go. It keeps no state, so you keep the mailbox, and pass all of an order's messages each time.

## Confirming an order
The order in hosts/go/cmd/confirm/sample asks for dinners in cabins J and Y and for the crew. Codes such as `VGML` are special meals.

    ORDER A7
    QX417/08JAN27 LHR-JFK
    DIN J 42 VGML 2 KSML 1
    DIN Y 210 VGML 9 CHML 4
    DIN CREW 12
    END

The first amendment takes six meals off Y, and makes one more of the rest vegetarian.

    AMD A7 1
    QX417/08JAN27 LHR-JFK
    DIN Y -6 VGML +1
    END

The second gives J and the crew new counts, and adds three meals to Y.

    AMD A7 2
    QX417/08JAN27 LHR-JFK
    DIN J =40 VGML =2 ONLY
    DIN Y +3
    DIN CREW =13
    END

The airline's profile lists its codes, and says that its figures include the special meals. With Stet, Go and a C compiler installed, run these commands from the top of the project:

    stet release --lib c mealorders.stet -o hosts/go/lib
    cd hosts/go/cmd/confirm
    go run . sample/profile.json sample/order.txt sample/amd1.txt sample/amd2.txt

The last one prints the confirmation:

    CONFIRM A7 THROUGH AMD 2 COMPLETE
    QX417/08JAN27 LHR-JFK
    DIN J TOTAL 40 ORDINARY 38 VGML 2
    DIN Y TOTAL 207 ORDINARY 193 CHML 4 VGML 10
    DIN CREW TOTAL 13 ORDINARY 13
    END

Put `-sheet` before the profile to get the cooks' sheet instead:

    SHEET A7 THROUGH AMD 2 COMPLETE
    08JAN27
    DIN J TOTAL 40 ORDINARY 38 VGML 2
    DIN Y TOTAL 207 ORDINARY 193 CHML 4 VGML 10
    DIN CREW TOTAL 13 ORDINARY 13
    END

A figure there covers all of the order's legs on that date, and a line that's held has none. **If a sheet is PARTIAL, read the confirmation before cooking from it,** since whole lines or dates may be absent.

## When a cabin is held
If you leave out sample/amd1.txt, the order is PARTIAL, and only J is confirmed. Cabin Y reads:

    DIN Y HELD (MISSING AMENDMENT) TOTAL ? CHML ? VGML ? OTHERS ?

A `?` is an unknown count, and `OTHERS ?` means that there may be special meals that no message in hand mentions. A hold gives the first of these reasons that applies.

| Reason | What happened |
|-|-|
| `MISSING AMENDMENT` | An amendment is *lost*, which means that it's missing, or that its copies differ and it's `DISPUTED`. |
| `LEG NOT ORDERED` | The order doesn't list the leg, and no undisputed amendment marks it `NEW`, so it may be a typing slip. A `CANCELLED` leg isn't held. |
| `BELOW ZERO` | A change took away more meals than there were. |
| `MAY BE A REPEAT` | A change with no sign, on a `NEW` leg, would have added to meals that were already there. |
| `TOO MANY SPECIALS` | The special meals don't fit in the total that includes them. |

Ask the airline about a hold. If a message had a slip, pass a corrected copy in its place. Otherwise the airline can send the leg again, marked `NEW FULL`. A loss still keeps the order PARTIAL until that amendment is put right, or a later one gives the whole order.

## Messages
A message has a heading, at least one leg with its meals, and `END`. A line of meals gives a service, a cabin or `CREW`, the cabin's figure if there is one, and any special meals. The profile says whether the figure includes the special meals or has them added on top.

In an amendment, `+3` and `-3` are changes, `=40` is a replacement, and the profile says which a bare `40` is. Counts that aren't named stay as they were. `ONLY` says that the cabin has no other special meals, so `DIN Y =0 ONLY` cancels a cabin. An amendment can also end a leg's line or its heading with a mark.

| Mark | Meaning |
|-|-|
| `NEW` on a leg | The amendment adds the leg to the order. |
| `FULL` on a leg | It gives all of the leg's meals, so every other count on the leg becomes 0. |
| `CANCEL` on a leg | Every count on the leg becomes 0. |
| `FULL` on the heading | It's a *whole order*. Each leg with meals is `FULL`, every other leg is cancelled, and earlier losses are `SUPERSEDED`. |

Tell airlines to repeat `NEW` in a whole order, in case the amendment that added the leg was lost. NOTES.md has the finer rules for messages, cancellations and the sheet.

## Calling it from Go
Build the library as above, and point a `replace` line in your go.mod at hosts/go, which is the module `mealorders`.

```go
profile := mealorders.Profile{
	Airline:        "QX",
	SpecialRule:    mealorders.SpecialsIncluded, // or SpecialsAdded
	AmendmentStyle: mealorders.Changes,          // or Replacements
	Services:       []string{"DIN", "BRK"},
	Cabins:         []string{"F", "J", "Y"},
	Specials:       []string{"VGML", "KSML", "CHML"},
}
confirmation, err := mealorders.Confirm(profile, order, amendments, 0)
if err != nil {
	return err
}
fmt.Print(confirmation.Text)
if !confirmation.Complete {
	fmt.Println("ask the airline about", confirmation.Reference)
}
```

The last argument is the highest amendment number that you know was sent, or 0. Always go by `Complete`, since an order can be partial with no cabin held. `MakeSheet` takes the same arguments and gives the same errors, and `ReadHeading` gives a message's reference and number so that you can file it. Any number of goroutines may call at once. The comments in hosts/go/mealorders.go describe the fields.

If a message can't be read, you get a `*MessageError` that says where. To go on without a bad amendment, leave out every copy of it and pass its number as the last argument, or the highest if there are several. A readable copy that you leave in is trusted.

## What the library can't see
The library goes by what the airline typed. Each of these can give the wrong trays, even on a COMPLETE order.
- The loss of the last amendment can't be seen, unless you pass its number.
- A line that's lost from inside a message can't be seen.
- Nor can a whole order that forgets `FULL`. Where bare numbers are changes, its meals are added again.
- A change that's repeated under a new amendment number is added again, unless it's a bare number on a `NEW` leg.
- Where specials are added, a figure that's forgotten in an order or on a `FULL` leg is confirmed as 0 ordinary trays.
- Any change, even `+0`, brings a cancelled leg back, counting from 0.
- A mistyped count is confirmed, and so is a slip to another of the profile's cabins or services.
- A slip in a leg's date, flight or route is confirmed if it's in the order, is marked `NEW`, or names another leg that's ordered.
- Damage to a heading can't be seen if it leaves a number and a reference that can be read, as when 12 arrives as 13.
- A whole order whose number is too high supersedes later amendments too. If 5 arrives as 50, then 6 and 7 change no count. The only sign is a run such as `MISSING AMD 8-49 SUPERSEDED`, which isn't on the sheet.

## What's proved
These rules hold for any messages, up to the last amendment that's known of. The proofs start from the messages as they were read and end at the data that's returned, so they'd hold even if every message were misread or refused. The rules about "what the airline sent" assume that no message was altered on its way, unless its number is disputed. A cabin here is one cabin at one service on one leg. proved.stet has the laws under the same headings.

### Messages
- An order is refused just when one of its messages can't be read. Each message that's accepted names a leg, and no amendment is skipped.
- Repeating amendments, or changing the order in which they arrive, changes no count, nor which legs are ordered or cancelled.

### Trays
- Ordinary and special trays add up exactly to each confirmed total. None is negative, and no special meal is listed twice.
- Each count comes from applying the amendments by number, starting again from 0 where its leg is restated or cancelled. The figure is the total if specials are included, and the ordinary trays if they're added.
- No tray is confirmed on a leg that isn't ordered, and every cabin on a `CANCELLED` leg is confirmed with none.
- Once it's been read as a bare change above 0 on a `NEW` leg, a number is never added to meals that are already there.
- No meal for the crew or for another cabin enters a cabin's counts.

### What a confirmation lists
- It lists just the legs and cabins that the messages name, once each and with the legs in order. It lists just the amendments that are missing or disputed.
- A cabin is held just when one of the five reasons applies. It gives the first, and shows every count that's known. Cancellations follow the three numbered cases in NOTES.md.
- An order is COMPLETE just when every lost amendment is superseded, and no cabin or cancellation is held.

### Lost amendments
- A loss blocks each count, and holds its cabin, until a later, undisputed amendment replaces the count, or restates or cancels its leg. If every loss is superseded, no cabin is held for one.
- Once an undisputed amendment has restated or cancelled a leg, nothing earlier changes the leg's counts.
- A count that's shown in spite of a loss is what the airline sent, counting the lost amendments too. A COMPLETE order has just the meals that it sent.
- Whatever a lost amendment says when it arrives, a `CANCELLED` leg stays so, and a COMPLETE order stays so, with the same trays.

### The sheet
- There's a sheet just when there's a confirmation, and it's COMPLETE just when that is. Its figures are the sums of the confirmation's, by date, service and cabin.
- A line is held just when one of its cabins is, a loss isn't superseded, or anything is held as `LEG NOT ORDERED`. So if the sheet has any figure, each leg that a message names is ordered or `CANCELLED`.
- Even on a PARTIAL sheet, a figure is what the airline sent for all of the order's legs on that date.
- A COMPLETE sheet has no held line, and leaves out no meal that the airline sent.

## What's only tested
`stet prove --thorough` runs the proofs, and `stet test --thorough --scripts` runs the tests.
- **Reading the messages** is only tested. That covers which are refused and for what fault, which marks they have, which leg, cabin and sign a count has, and which numbers are bare changes on a `NEW` leg. The tests read generated messages in many layouts, and damaged ones.
- **Writing the text** is only tested, and so are the spelling of codes and the order of services, cabins and special meals. Generated confirmations and sheets are compared with those of a plain model in tests/model.
- **The Go wrapper and the command** are only tested. Their tests compare the fields with the text, and include orders of 100,000 legs and bursts of thousands of calls.

A few things are checked on every call instead. One is overflow, which would take millions of the largest counts. Others could only fail through a bug, such as that a `FULL` leg that was read has meals and a `CANCEL` leg has none, which the proofs rely on. If a check fails, Go gets an error and no result, and the proofs say nothing of that call.
