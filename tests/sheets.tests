// The cooks' sheet, which adds up each day's trays.
import ../mealorders { confirm, make_sheet }
import ../src/refusals { Refusal }
import ../src/samples { airline }
import ./helpers {
  amendment, confirmed, leg_a, leg_b, leg_c, one_day_meals, one_day_order, sheet_for, whole_order,
}

const order = """
  ORDER A7
  {leg_a}
  DIN J 42 KSML 1
  DIN Y 200 VGML 9
  BRK CREW 12
  {leg_c}
  DIN Y 180
  {leg_b}
  BRK CREW 10
  DIN CREW 10
  DIN Y 150 VGML 3 CHML 4
  END
  """

// What follows the first line if nothing has changed.
const as_ordered = """
  08JAN27
  DIN J TOTAL 42 ORDINARY 41 KSML 1
  DIN Y TOTAL 350 ORDINARY 334 CHML 4 VGML 12
  DIN CREW TOTAL 10 ORDINARY 10
  BRK CREW TOTAL 22 ORDINARY 22
  09JAN27
  DIN Y TOTAL 180 ORDINARY 180
  END

  """

// The same, with something else for the one line that A and B both have passengers in.
fn with_economy(counts: Str) -> Text {
  as_ordered.replace("TOTAL 350 ORDINARY 334 CHML 4 VGML 12", counts)
}

// The same, while a leg isn't ordered.
const all_held = """
  08JAN27
  DIN J HELD (LEG NOT ORDERED)
  DIN Y HELD (LEG NOT ORDERED)
  DIN CREW HELD (LEG NOT ORDERED)
  BRK CREW HELD (LEG NOT ORDERED)
  09JAN27
  DIN Y HELD (LEG NOT ORDERED)
  END

  """

test "a sheet adds up each date's services and cabins over all of its legs" {
  expect sheet_for(order, []) == "SHEET A7 COMPLETE\n{as_ordered}"
}

test "a sheet's totals have the special meals on top if the airline adds them" {
  expect sheet_for(order, [], airline(:added, :changes))
    == "SHEET A7 COMPLETE\n" + with_economy("TOTAL 366 ORDINARY 350 CHML 4 VGML 12")
      .replace("TOTAL 42 ORDINARY 41", "TOTAL 43 ORDINARY 42")
}

test "a sheet counts a repeat once, and leaves out a special meal with no trays" {
  repeated = amendment(1, "{leg_b}\nDIN Y -10 VGML +1 CHML =0")
  expect sheet_for(order, [repeated, repeated])
    == "SHEET A7 THROUGH AMD 1 COMPLETE\n{with_economy("TOTAL 340 ORDINARY 327 VGML 13")}"
}

test "a sheet leaves out a line with no trays, and a date with no lines" {
  expect sheet_for(order, [amendment(1, "{leg_a} CANCEL\n{leg_c} CANCEL")]) == """
    SHEET A7 THROUGH AMD 1 COMPLETE
    08JAN27
    DIN Y TOTAL 150 ORDINARY 143 CHML 4 VGML 3
    DIN CREW TOTAL 10 ORDINARY 10
    BRK CREW TOTAL 10 ORDINARY 10
    END

    """

  expect sheet_for(order, [amendment(1, "{leg_a} CANCEL\n{leg_c} CANCEL\n{leg_b} CANCEL")])
    == "SHEET A7 THROUGH AMD 1 COMPLETE\nEND\n"
}

test "a sheet begins with the earliest date" {
  expect sheet_for(order, [amendment(1, "QX5/31DEC26 LHR-CDG NEW\nBRK J 8")])
    == "SHEET A7 THROUGH AMD 1 COMPLETE\n31DEC26\nBRK J TOTAL 8 ORDINARY 8\n{as_ordered}"
}

test "a held cabin leaves its line with no figures, and the other lines as they were" {
  (body, reason) = each(
    ("{leg_b}\nDIN Y -151", "BELOW ZERO"),
    ("{leg_a}\nDIN Y =8", "TOO MANY SPECIALS"),
    ("{leg_a} NEW\nDIN Y 200", "MAY BE A REPEAT"),
    // The first reason that applies is given, whichever leg has it.
    ("{leg_a}\nDIN Y =8\n{leg_b}\nDIN Y -151", "BELOW ZERO"),
    ("{leg_a}\nDIN Y -201\n{leg_b}\nDIN Y =6", "BELOW ZERO"),
    ("{leg_a} NEW\nDIN Y 200\n{leg_b}\nDIN Y -151", "BELOW ZERO"),
    ("{leg_a}\nDIN Y =8\n{leg_b} NEW\nDIN Y 150", "MAY BE A REPEAT"),
  )

  expect sheet_for(order, [amendment(1, body)])
    == "SHEET A7 THROUGH AMD 1 PARTIAL\n{with_economy("HELD ({reason})")}"
}

test "a date that only has a held cabin is still on the sheet" {
  expect sheet_for(order, [amendment(1, "QX5/31DEC26 LHR-CDG\nBRK J 8")])
    == "SHEET A7 THROUGH AMD 1 PARTIAL\n31DEC26\nBRK J HELD (LEG NOT ORDERED)\n{all_held}"
}

test "a leg that wasn't ordered holds every line, even if it has no trays or no cabins" {
  body = "QX471/08JAN27 LHR-JFK{each("\nDIN Y =190", "\nDIN Y =0", " CANCEL")}"
  expect sheet_for(order, [amendment(1, body)]) == "SHEET A7 THROUGH AMD 1 PARTIAL\n{all_held}"
}

test "a mistyped date holds the real date too, until a whole order corrects it" {
  mistyped = whole_order(1, one_day_meals.replace("QX417/08JAN27", "QX417/18JAN27"))
  expect sheet_for(one_day_order, [mistyped]) == """
    SHEET A7 THROUGH AMD 1 PARTIAL
    08JAN27
    DIN Y HELD (LEG NOT ORDERED)
    18JAN27
    DIN Y HELD (LEG NOT ORDERED)
    END

    """

  expect sheet_for(one_day_order, [mistyped, whole_order(2, one_day_meals)])
    == "SHEET A7 THROUGH AMD 2 COMPLETE\n08JAN27\nDIN Y TOTAL 350 ORDINARY 341 VGML 9\nEND\n"
}

test "a whole order that mistypes its only leg's date leaves the real day off the sheet" {
  mistyped = whole_order(1, "QX417/18JAN27 LHR-JFK\nDIN Y 200 VGML 9")
  lines = confirmed(one_day_order, [mistyped]).lines()
  expect lines.has("{leg_a} CANCELLED") and lines.has("{leg_b} CANCELLED")
  expect sheet_for(one_day_order, [mistyped])
    == "SHEET A7 THROUGH AMD 1 PARTIAL\n18JAN27\nDIN Y HELD (LEG NOT ORDERED)\nEND\n"
}

test "cancelling a leg that wasn't ordered holds the sheet, and a loss comes first" {
  (through, reason) = each<(u32, Text)>((1, "LEG NOT ORDERED"), (2, "MISSING AMENDMENT"))
  mistyped = amendment(1, "QX471/08JAN27 LHR-JFK CANCEL")
  expect sheet_for(one_day_order, [mistyped], sent_through: through)
    == "SHEET A7 THROUGH AMD {through} PARTIAL\n08JAN27\nDIN Y HELD ({reason})\nEND\n"
}

test "a leg that wasn't ordered comes before a line's own reason, and adds no line of zeros" {
  body = "{leg_a} CANCEL\n{leg_c}\nDIN Y -181\n{leg_b} CANCEL\nQX5/31DEC26 LHR-CDG CANCEL"
  expect sheet_for(order, [amendment(1, body)])
    == "SHEET A7 THROUGH AMD 1 PARTIAL\n09JAN27\nDIN Y HELD (LEG NOT ORDERED)\nEND\n"
}

test "a sheet has no figures if the last amendment was lost" {
  expect sheet_for(order, [], sent_through: 1) == """
    SHEET A7 THROUGH AMD 1 PARTIAL
    08JAN27
    DIN J HELD (MISSING AMENDMENT)
    DIN Y HELD (MISSING AMENDMENT)
    DIN CREW HELD (MISSING AMENDMENT)
    BRK CREW HELD (MISSING AMENDMENT)
    09JAN27
    DIN Y HELD (MISSING AMENDMENT)
    END

    """
}

test "a loss holds a day whose cabins are all confirmed, since it may have added a leg" {
  restated = amendment(2, "{leg_a} CANCEL\n{leg_c} FULL\nDIN Y 170\n{leg_b} CANCEL")
  late = amendment(1, "QX90/09JAN27 LHR-SIN NEW\nDIN Y 30")
  held = "SHEET A7 THROUGH AMD 2 PARTIAL\n09JAN27\nDIN Y HELD (MISSING AMENDMENT)\nEND\n"
  expect sheet_for(order, [restated]) == held
  expect sheet_for(order, [
    restated,
    amendment(1, "{leg_c}\nDIN Y +3"),
    amendment(1, "{leg_c}\nDIN Y +4"),
  ]) == held
  expect sheet_for(order, [restated, late])
    == "SHEET A7 THROUGH AMD 2 COMPLETE\n09JAN27\nDIN Y TOTAL 200 ORDINARY 200\nEND\n"
}

test "a loss that's superseded holds nothing on the sheet" {
  expect sheet_for(order, [whole_order(2, "{leg_c}\nDIN Y 170")])
    == "SHEET A7 THROUGH AMD 2 COMPLETE\n09JAN27\nDIN Y TOTAL 170 ORDINARY 170\nEND\n"
}

test "a sheet is refused as a confirmation is" {
  amendments: List<Text> = [amendment(1, "{leg_a}\nDIN Y 5"), amendment(2, "{leg_a}\nDIN Y X")]
  refusal = Refusal { problem: :unknown_special, line: 3, word: "X", amendment_index: 1 }
  expect confirm(airline(), order, amendments) fails Refusal(given) and given == refusal
  expect make_sheet(airline(), order, amendments) fails Refusal(given) and given == refusal
}
