# Reviews
Each review describes the commit that it names. Since then, the bug and gaps 1, 4, 5 and 13 have been fixed. So have gap 7 and gap 9, apart from a repeat without `NEW` and a whole order that forgets `FULL`, which can't be seen. The other gaps stay as they are.

## 2027-01-08, at e057683
**No bug found.** There are six gaps below for the owner to decide.

### What was tried
All of it went through the release build, from Go or the command.
- 40,000 generated orders, compared with a new model written from README.md and NOTES.md. They mixed lost, repeated, disputed and shuffled amendments, all four marks, both conventions of each kind, many layouts and the largest counts. Confirmed trays, reasons for holds, cancellations, and the sheet's text and data all matched.
- The same orders with a few characters damaged. None panicked, and the sheet and the confirmation always gave the same refusal.
- Odd text: a byte order mark, lone CRs, bad UTF-8, cut headings, 29FEB27, `1,200`, one order inside another, a confirmation passed as an order, and codes such as `END`, `B/F`, `U2` and plain digits.
- 17 large inputs, most with 100,000 legs or amendments: 36,000 dates, copies in reverse order, and many gaps, disputes, cancellations or whole orders. No call took 2 s. Sixteen callers made about a million calls at once, and memory didn't grow.

### Gaps for the owner to decide
Each was seen, and follows from a rule in README.md or NOTES.md. The worst come first. They use the sample's profile and this order, whose sheet has `DIN Y TOTAL 350 ORDINARY 341 VGML 9` on 08JAN27:

    ORDER A7
    QX417/08JAN27 LHR-JFK
    DIN Y 200 VGML 9
    QX90/08JAN27 LHR-SIN
    DIN Y 150
    END

1. **A mistyped date leaves a wrong figure on the right day.** `AMD A7 1 FULL` repeats the order, but dates QX417 `18JAN27`. The sheet is PARTIAL, but 08JAN27 has `DIN Y TOTAL 150 ORDINARY 150` with no hold, and only 18JAN27 is held. Cooks who go by the figure are 200 trays short. The confirmation shows the real flight as `CANCELLED`, but the sheet doesn't. Likewise a plain amendment with `DIN Y =290` on the mistyped leg leaves 08JAN27 at 350, where 440 was meant. Should a leg that wasn't ordered hold other dates' lines, as a lost amendment does?
2. **A whole order's mistyped number hides later amendments, and the sheet doesn't warn of it.** `AMD A7 50 FULL`, meant as 5, repeats the order. Amendment 6 has `DIN Y +40 KSML +3` on QX417. The sheet says `THROUGH AMD 50 COMPLETE`, with 350 trays and no kosher meals, where 390 and 3 were meant. The sign that README.md gives, `MISSING AMD 7-49 SUPERSEDED`, is only on the confirmation. Should the sheet list superseded losses?
3. **Repeating `NEW`, as airlines are now told to, turns off the check for a slip on that leg.** Amendment 1 adds `QX417/09JAN27 LHR-JFK NEW` with `DIN Y 180`. Amendment 2 is a whole order that repeats everything, with the `NEW`, but dates that leg `19JAN27`. The sheet is COMPLETE, with 180 trays on 19JAN27 and nothing on 09JAN27. A real move looks the same. Is that risk accepted?
4. **A held cancellation holds nothing on the sheet.** Amendment 1 has only `QX471/08JAN27 LHR-JFK CANCEL`, a slip for QX417. The sheet is PARTIAL, but has 350 trays, no held line and no reason, so 200 trays may be cooked for a cancelled flight. Should it list the cancellation, or hold that date?
5. **A bare 0 with `ONLY` drops the special meals and keeps the cabin.** Amendment 1 has `DIN Y 0 ONLY` on QX417, meaning to cancel the cabin. The 0 is a change, so it's COMPLETE with `DIN Y TOTAL 200 ORDINARY 200`. Should that line be refused where a bare number is a change?
6. **The last amendment can be lost with no sign.** If amendment 1 never arrives and the caller passes 0 as the highest sent, the sheet is `SHEET A7 COMPLETE` with the old figures. Passing 1 holds them. The library can't see this. Does the kitchen's service have a way to learn the highest number sent?

## 2027-01-08, at c6a6ad2
**One bug found:** a large burst of Go callers kills the process. No count broke a rule. There are seven more gaps for the owner, numbered on from the six above.

### What was tried
All of it went through the release build, where the first review hadn't looked.
- The wrapper inside a service: bursts of 500 to 100,000 goroutines, results kept over 100,000 later calls, and the Go tests under `-race`, `-asan`, `cgocheck2`, and constant collection with a profiler running. Only the bursts failed.
- Odd profiles: empty, repeated, accented and lower-case codes, one code in all three lists, codes such as `FULL` and `ONLY`, no airline, and 10,000 special meals (1 s).
- What an airline might send after a hold or a cancellation, lines lost from inside a message, and amendments of 20 MB that are all blank lines, one line, one word or bad bytes (under 1 s).
- The command with a full disk, a folder, a link and misplaced flags. Vendoring doesn't work, since `go mod vendor` leaves out the C header, but README.md doesn't offer it.

The error for an overflow wasn't tried, since it takes about 17 million amendments or legs.

### Bug: a burst of callers kills the Go process
**Input.** With the sample's profile, start a goroutine for each call, as a service might to confirm its whole mailbox again:

```go
order := "ORDER A7\n"
for flight := range 80 {
	order += fmt.Sprintf("QX%d/08JAN27 LHR-JFK\nDIN J 42 VGML 2\nDIN Y 200 VGML 9\n", flight+1)
}
order += "END\n"

var group sync.WaitGroup
for range 50_000 {
	group.Add(1)
	go func() { defer group.Done(); mealorders.Confirm(profile, order, nil, 0) }()
}
group.Wait()
```

**Right answer.** Every call returns the COMPLETE confirmation. hosts/go/mealorders.go says that "any number of goroutines may call it at once", and README.md gives no limit. The same 50,000 calls finish in 11 to 15 s if the caller lets in 16 at a time.

**What it did.** The whole process died after 7 to 11 s, which a caller can't recover from:

    runtime: program exceeds 10000-thread limit
    fatal error: thread exhaustion

It depends on timing. On 4 cores with Go 1.26, it died in 5 runs of 5 with 50,000 goroutines, 4 of 5 with 30,000, and 2 of 5 with 20,000. `MakeSheet` survived that input, but died in 1 run of 3 with 30,000 goroutines and 640 cabin lines, the size of the ticket's order. Smaller bursts were answered rightly, but at a cost: 2,000 calls of `Confirm` at that size took 1,600 threads and 900 MB, against 26 threads and 47 MB at 16 at a time.

### Gaps for the owner to decide
Each was seen, and the worst come first. They use the first review's profile and order. **Every result here is COMPLETE, with no warning.**

7. **Sending a held leg again with `NEW` doubles it.** Amendment 1 has `QX417/09JAN27 LHR-JFK` with `DIN Y 180 VGML 4`, and is held as `LEG NOT ORDERED`. Asked about it, the airline sends the same lines with `NEW` as amendment 2. The leg is confirmed at `TOTAL 360 ORDINARY 352 VGML 8`. README.md's way, `DIN Y +0`, gives 180. Should a bare number be held on a `NEW` leg that already has that count?
8. **A line lost from inside a message moves or drops meals.** Amendment 1 has `DIN Y VGML +1` on QX417, and `DIN Y =160` on QX90. If QX90's leg line is lost, QX417 is confirmed at 160 and QX90 at 150, where 200 and 160 were sent. If a whole order loses both of QX90's lines, that flight is `CANCELLED`. `END` only shows that the end arrived. Can the mail lose lines? If so, should `END` give their number?
9. **A bare number is still a change beside `=` or `ONLY`.** `DIN Y =210 VGML 9` on QX417 gives 18 vegetarian meals, and `DIN Y 200 VGML 9 ONLY` gives 400 trays. A whole order that forgets `FULL` doubles the day, to 700. Should a bare change be refused on a line that has `=` or `ONLY`? That would close gap 5 too.
10. **Where specials are added, a forgotten figure confirms no ordinary trays.** With that profile, amendment 1 marks QX417 `FULL` and has only `DIN Y VGML 10`. It's confirmed at `TOTAL 10 ORDINARY 0`, 200 trays short. An order with no figure does the same. Where specials are included, both are held. Should an order or a `FULL` leg have to give each cabin's figure?
11. **A change brings a cancelled flight back.** Amendment 1 cancels QX417, and amendment 2 has `DIN Y +3` on it. It's confirmed at 3 trays, which is wrong whether the flight is off or has 203 passengers. Even `DIN Y +0`, README.md's way to change nothing, takes `CANCELLED` off the leg, and its entry out of Go's `Cancellations`. Should it take a replacement or `FULL` to bring a leg back?
12. **A slip to another of the profile's cabins or services is confirmed.** `DIN J =220` on QX417, meant for Y, gives 220 J trays on a flight that had none, and leaves Y at 200. `BRK Y =0 ONLY`, meant for DIN, cancels nothing. Should a cabin that's new to a leg need a mark, as a new leg does?
13. **Go's results have the codes in upper case, whatever the profile has.** A profile with `vgml` is accepted, but `Trays.Specials["vgml"]` is then 0 where `Specials["VGML"]` is 9, on a confirmation or a sheet. A service that looks meals up by its own profile's codes would see no special meals. Neither README.md nor the Go comments mention this. Should results use the profile's spelling?
