# Reviews

## 2027-01-08, at e057683
**No bug found.** There are six gaps below for the owner to decide.

### What was tried
All of it went through the release build, from Go or the command.
- 40,000 generated orders, compared with a new model written from README.md and NOTES.md. They mixed lost, repeated, disputed and shuffled amendments, all four marks, both conventions of each kind, many layouts and the largest counts. Confirmed trays, reasons for holds, cancellations, and the sheet's text and data all matched.
- The same orders with a few characters damaged. None panicked, and the sheet and the confirmation always gave the same refusal.
- Odd text: a byte order mark, lone CRs, bad UTF-8, cut headings, 29FEB27, `1,200`, one order inside another, a confirmation passed as an order, and codes such as `END`, `B/F`, `U2` and plain digits.
- 17 large inputs, most with 100,000 legs or amendments: 36,000 dates, copies in reverse order, and many gaps, disputes, cancellations or whole orders. No call took 2 s. Sixteen callers made about a million calls at once, and memory didn't grow.

### Gaps for the owner to decide
Each was seen, and follows from a rule in README.md or NOTES.md. The worst come first. They use the sample's profile and this order, whose sheet has `DIN Y TOTAL 350 ORDINARY 341 VGML 9` on 08JAN27:

    ORDER A7
    QX417/08JAN27 LHR-JFK
    DIN Y 200 VGML 9
    QX90/08JAN27 LHR-SIN
    DIN Y 150
    END

1. **A mistyped date leaves a wrong figure on the right day.** `AMD A7 1 FULL` repeats the order, but dates QX417 `18JAN27`. The sheet is PARTIAL, but 08JAN27 has `DIN Y TOTAL 150 ORDINARY 150` with no hold, and only 18JAN27 is held. Cooks who go by the figure are 200 trays short. The confirmation shows the real flight as `CANCELLED`, but the sheet doesn't. Likewise a plain amendment with `DIN Y =290` on the mistyped leg leaves 08JAN27 at 350, where 440 was meant. Should a leg that wasn't ordered hold other dates' lines, as a lost amendment does?
2. **A whole order's mistyped number hides later amendments, and the sheet doesn't warn of it.** `AMD A7 50 FULL`, meant as 5, repeats the order. Amendment 6 has `DIN Y +40 KSML +3` on QX417. The sheet says `THROUGH AMD 50 COMPLETE`, with 350 trays and no kosher meals, where 390 and 3 were meant. The sign that README.md gives, `MISSING AMD 7-49 SUPERSEDED`, is only on the confirmation. Should the sheet list superseded losses?
3. **Repeating `NEW`, as airlines are now told to, turns off the check for a slip on that leg.** Amendment 1 adds `QX417/09JAN27 LHR-JFK NEW` with `DIN Y 180`. Amendment 2 is a whole order that repeats everything, with the `NEW`, but dates that leg `19JAN27`. The sheet is COMPLETE, with 180 trays on 19JAN27 and nothing on 09JAN27. A real move looks the same. Is that risk accepted?
4. **A held cancellation holds nothing on the sheet.** Amendment 1 has only `QX471/08JAN27 LHR-JFK CANCEL`, a slip for QX417. The sheet is PARTIAL, but has 350 trays, no held line and no reason, so 200 trays may be cooked for a cancelled flight. Should it list the cancellation, or hold that date?
5. **A bare 0 with `ONLY` drops the special meals and keeps the cabin.** Amendment 1 has `DIN Y 0 ONLY` on QX417, meaning to cancel the cabin. The 0 is a change, so it's COMPLETE with `DIN Y TOTAL 200 ORDINARY 200`. Should that line be refused where a bare number is a change?
6. **The last amendment can be lost with no sign.** If amendment 1 never arrives and the caller passes 0 as the highest sent, the sheet is `SHEET A7 COMPLETE` with the old figures. Passing 1 holds them. The library can't see this. Does the kitchen's service have a way to learn the highest number sent?
