import ./src/inbox { Gap }
import ./src/samples { airline }
import ./src/trays { Hold, Outcome, Special, Trays }
import ./tests/helpers { amendment, leg_a }

const order = "ORDER A7\n{leg_a}\nDIN Y 100 VGML 4\nEND"

fn amend_leg_a(number: Int, meals: Str) -> Text { amendment(number, "{leg_a}\n{meals}") }

fn with_vegetarians(total: Int, ordinary: Int, trays: Size) -> Outcome {
  :confirmed(Trays { total, ordinary, specials: [Special { code: "VGML", trays }] })
}

test "one more special meal takes an ordinary tray's place only if specials are included" {
  amendments: List<Text> = [amend_leg_a(1, "DIN Y VGML +1")]
  expect confirm(airline(:included), order, amendments).cabins[0].outcome
    == with_vegetarians(100, 95, 5)
  expect confirm(airline(:added), order, amendments).cabins[0].outcome
    == with_vegetarians(105, 100, 5)
}

test "a repeat is applied once, however it was retyped" {
  retyped = "amd a7 01\nqx0417/8jan27 lhr-jfk\ndin y vgml 1\ndin y 10\nend"
  confirmation =
    confirm(airline(:included, :changes), order, [amend_leg_a(1, "DIN Y +10 VGML +1"), retyped])
  expect confirmation.is_complete()
    and confirmation.cabins[0].outcome == with_vegetarians(110, 105, 5)
}

test "a change of nothing is the same with either sign" {
  amendments: List<Text> = [amend_leg_a(1, "DIN Y -0"), amend_leg_a(1, "DIN Y {each("+0", "0")}")]
  expect confirm(airline(:included, :changes), order, amendments).is_complete()
}

test "a repeat that says something else is disputed" {
  confirmation =
    confirm(airline(), order, [amend_leg_a(1, "DIN Y +10"), amend_leg_a(1, "DIN Y +11")])
  expect confirmation.disputed == [1] and confirmation.missing.is_empty()
  expect confirmation.cabins[0].outcome
    is :held(Hold { reason: :missing_amendment, figure: :blocked, .. })
}

test "an order with a disputed amendment isn't complete, even if every cabin was restated" {
  amendments: List<Text> = [
    amend_leg_a(1, "DIN Y +10"),
    amend_leg_a(1, "DIN Y +11"),
    amend_leg_a(2, "DIN Y 90 VGML 3 ONLY"),
  ]
  confirmation = confirm(airline(), order, amendments)
  expect confirmation.cabins.map(line => line.outcome) == [with_vegetarians(90, 87, 3)]
  expect not confirmation.is_complete()
}

test "disputed amendments are listed by number, whichever came first" {
  var amendments = List<Text>()
  for number in [10, 2, 9] {
    amendments.append([amend_leg_a(number, "DIN Y 1"), amend_leg_a(number, "DIN Y 2")])
  }

  expect confirm(airline(), order, amendments).disputed == [2, 9, 10]
}

test "after a gap, a cabin is held until its special meals are restated too" {
  held = confirm(airline(), order, [amend_leg_a(2, "DIN Y 90 VGML 3")])
  expect held.cabins[0].outcome
    is :held(Hold { figure: :known(90), may_have_other_specials: true, .. })

  restated =
    confirm(airline(), order, [amend_leg_a(2, "DIN Y 90 VGML 3 ONLY"), amend_leg_a(3, "DIN Y -1")])
  expect restated.cabins[0].outcome == with_vegetarians(89, 86, 3)
  expect restated.missing == [Gap { first: 1, last: 1 }] and not restated.is_complete()
}

test "the caller can say that a later amendment was sent" {
  amendments: List<Text> = [amend_leg_a(1, "DIN Y 90"), amend_leg_a(2, "DIN Y 80")]
  expect confirm(airline(), order, amendments, sent_through: each(0, 1, 2)).is_complete()
  confirmation = confirm(airline(), order, amendments, sent_through: 3)
  expect confirmation.through == 3 and confirmation.missing == [Gap { first: 3, last: 3 }]
  expect confirmation.cabins[0].outcome is :held(_)
}

test "a refused amendment counts as missing only once every copy of it is left out" {
  (readable, refused) = (amend_leg_a(1, "DIN Y +3"), amend_leg_a(1, "DIN Y +3 HNML +2"))
  expect confirm(airline(), order, [readable, refused]) fails Refusal { .. }
  expect confirm(airline(), order, [readable], sent_through: 1).is_complete()
  expect confirm(airline(), order, [], sent_through: 1).missing == [Gap { first: 1, last: 1 }]
}

test "a count that went below zero stays held until it's replaced" {
  var amendments: List<Text> = [amend_leg_a(1, "DIN Y VGML -5"), amend_leg_a(2, "DIN Y VGML +2")]
  confirmation = confirm(airline(), order, amendments)
  expect confirmation.cabins[0].outcome is :held(Hold { reason: :below_zero, .. })
  expect not confirmation.is_complete()
  amendments.push(amend_leg_a(3, "DIN Y VGML 2"))
  expect confirm(airline(), order, amendments).cabins[0].outcome == with_vegetarians(100, 98, 2)
}

test "the crew's trays are their own" {
  cabins = confirm(airline(), order, [amend_leg_a(1, "DIN CREW 12 VGML 1")]).cabins
  expect cabins.map(line => line.slot.cabin) == [:passengers("Y"), :crew]
  expect cabins.map(line => line.outcome)
    == [with_vegetarians(100, 96, 4), with_vegetarians(12, 11, 1)]
}

test "a refusal says which message it's about" {
  expect confirm(airline(), "ORDER A7", []) fails Refusal {
    problem: :no_end,
    amendment_index: none,
    ..,
  }

  expect confirm(airline(), order, [
    amend_leg_a(1, "DIN Y 5"),
    amend_leg_a(2, "DIN Y X"),
  ]) fails Refusal { problem: :unknown_special, line: 3, amendment_index: some(1), .. }
}

test "an order isn't confirmed without the first of two legs that stand above the same meals" {
  two_days = "ORDER A7\n{leg_a}\nQX417/09JAN27 LHR-JFK\nDIN Y 100\nEND"
  expect confirm(airline(), two_days, []) fails Refusal { line: 2, amendment_index: none, .. }
}

test "an amendment that names a leg and no meals isn't taken to change nothing" {
  expect confirm(airline(), order, [amend_leg_a(1, "")]) fails Refusal {
    line: 2,
    amendment_index: some(0),
    ..,
  }
}

test "an amendment with no legs isn't taken to change nothing" {
  expect confirm(airline(), order, ["AMD A7 1\nEND"]) fails Refusal {
    line: 2,
    amendment_index: some(0),
    ..,
  }
}

test "an airline with nothing to change can send +0" {
  confirmation = confirm(airline(), order, [amend_leg_a(1, "DIN Y +0")])
  expect confirmation.is_complete() and confirmation.cabins == confirm(airline(), order, []).cabins
}

test "an order with no legs isn't confirmed" {
  expect confirm(airline(), "ORDER A7\nEND", []) fails Refusal {
    line: 2,
    amendment_index: none,
    ..,
  }
}

test "a heading that's cut short isn't taken for another amendment's or another order's" {
  expect read_heading(each("AMD A7 1", "ORDER A")) fails Refusal {
    problem: :cut_heading,
    line: 1,
    ..,
  }

  expect read_heading("AMD A7 12\nQX4") == Heading { reference: "A7", amendment: 12 }
}

test "a confirmation lists legs by date, and then services and cabins as the profile does" {
  two_legs = """
    ORDER A7
    QX418/01FEB27 JFK-LHR
    DIN Y 80
    QX417/31JAN27 LHR-JFK
    BRK Y 100
    DIN CREW 12 VGML 1
    DIN Y 100 VGML 4 KSML 1 CHML 0
    DIN J 0
    END
    """

  expect write_confirmation(confirm(airline(), two_legs, [])) == """
    CONFIRM A7 COMPLETE
    QX417/31JAN27 LHR-JFK
    DIN J TOTAL 0 ORDINARY 0
    DIN Y TOTAL 100 ORDINARY 95 KSML 1 VGML 4
    DIN CREW TOTAL 12 ORDINARY 11 VGML 1
    BRK Y TOTAL 100 ORDINARY 100
    QX418/01FEB27 JFK-LHR
    DIN Y TOTAL 80 ORDINARY 80
    END

    """
}

test "legs of one day keep their own meals, and go alphabetically by flight and route" {
  one_day = """
    ORDER A7
    QX417/08JAN27 MAN-JFK
    DIN Y 1
    QX417/08JAN27 MAN-BOS
    DIN Y 2
    QX417/08JAN27 LHR-MAN
    DIN Y 3
    QX1000/08JAN27 MAN-JFK
    DIN Y 4
    QX417/08JAN27 MAN-JFK
    DIN J 5
    END
    """

  expect write_confirmation(confirm(airline(), one_day, [])) == """
    CONFIRM A7 COMPLETE
    QX1000/08JAN27 MAN-JFK
    DIN Y TOTAL 4 ORDINARY 4
    QX417/08JAN27 LHR-MAN
    DIN Y TOTAL 3 ORDINARY 3
    QX417/08JAN27 MAN-BOS
    DIN Y TOTAL 2 ORDINARY 2
    QX417/08JAN27 MAN-JFK
    DIN J TOTAL 5 ORDINARY 5
    DIN Y TOTAL 1 ORDINARY 1
    END

    """
}

test "a confirmation carries its order's reference, even if no trays were ordered" {
  expect write_confirmation(confirm(airline(), "order b2/x\n{leg_a}\ndin y 0\nend", []))
    == "CONFIRM B2/X COMPLETE\n{leg_a}\nDIN Y TOTAL 0 ORDINARY 0\nEND\n"
}

test "a partial confirmation says what's lost, and why each cabin is held" {
  amendments: List<Text> = [
    amend_leg_a(3, "DIN Y 1"),
    amend_leg_a(3, "DIN Y 2"),
    amend_leg_a(5, "DIN F 1 KSML 2 ONLY\nDIN J 5 ONLY\nDIN Y 90\nDIN CREW 9 ONLY"),
    amend_leg_a(6, "DIN J VGML -1"),
  ]

  expect write_confirmation(confirm(airline(), order, amendments)) == """
    CONFIRM A7 THROUGH AMD 6 PARTIAL
    MISSING AMD 1-2
    MISSING AMD 4
    DISPUTED AMD 3
    QX417/08JAN27 LHR-JFK
    DIN F HELD (TOO MANY SPECIALS) TOTAL 1 KSML 2
    DIN J HELD (BELOW ZERO) TOTAL 5 VGML ?
    DIN Y HELD (MISSING AMENDMENT) TOTAL 90 VGML ? OTHERS ?
    DIN CREW TOTAL 9 ORDINARY 9
    END

    """
}

test "a held figure isn't called a total if special meals are added to it" {
  text = write_confirmation(confirm(airline(:added), order, [amend_leg_a(2, "DIN Y 90")]))
  expect text.lines().has("DIN Y HELD (MISSING AMENDMENT) ORDINARY 90 VGML ? OTHERS ?")
}

test "a special meal that was restated as 0 isn't hidden behind OTHERS ?" {
  text = write_confirmation(confirm(airline(), order, [amend_leg_a(2, "DIN Y VGML 0")]))
  expect text.lines().has("DIN Y HELD (MISSING AMENDMENT) TOTAL ? VGML 0 OTHERS ?")
}
