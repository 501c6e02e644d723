// Amendments that restate or cancel a whole leg, or the whole order.
import ../mealorders { confirm, read_heading }
import ../src/reader { Heading }
import ../src/refusals { Problem, Refusal }
import ../src/samples { airline }
import ./helpers {
  amendment, confirmed, leg_a, leg_b, leg_c, numbered, one_day_meals, one_day_order, whole_order,
}

const order = "ORDER A7\n{leg_a}\nDIN J 42 KSML 1\nDIN Y 200 VGML 9\nBRK CREW 12\nEND"

test "FULL replaces each count that it doesn't give by 0, whichever of the leg's lines has it" {
  body = each(
    "{leg_a} FULL\nDIN Y 190 CHML 2",
    "{leg_a}\nDIN Y 190\n{leg_a} full\nDIN Y CHML 2",
    "{leg_a} FULL\nDIN Y 190\n{leg_a}\nDIN Y CHML 2",
  )

  expect confirmed(order, [amendment(1, body)]) == """
    CONFIRM A7 THROUGH AMD 1 COMPLETE
    QX417/08JAN27 LHR-JFK
    DIN J TOTAL 0 ORDINARY 0
    DIN Y TOTAL 190 ORDINARY 188 CHML 2
    BRK CREW TOTAL 0 ORDINARY 0
    END

    """
}

test "no earlier loss blocks a FULL leg, even for a cabin that's first mentioned later" {
  expect confirmed(order, [
    amendment(2, "{leg_a} FULL\nDIN Y 190 CHML 2"),
    amendment(3, "{leg_a}\nDIN Y 5\nBRK J +10"),
  ]) == """
    CONFIRM A7 THROUGH AMD 3 PARTIAL
    MISSING AMD 1
    QX417/08JAN27 LHR-JFK
    DIN J TOTAL 0 ORDINARY 0
    DIN Y TOTAL 195 ORDINARY 193 CHML 2
    BRK J TOTAL 10 ORDINARY 10
    BRK CREW TOTAL 0 ORDINARY 0
    END

    """
}

test "FULL doesn't order a leg, and says nothing of another" {
  (marks, line) = each(
    ("FULL", "DIN Y HELD (LEG NOT ORDERED) TOTAL 7"),
    ("FULL NEW", "DIN Y TOTAL 7 ORDINARY 7"),
    ("NEW FULL", "DIN Y TOTAL 7 ORDINARY 7"),
  )

  text = confirmed(order, [amendment(1, "{leg_c} {marks}\nDIN Y 7\n{leg_a}\nDIN Y 5")])
  expect text.lines().has(line) and text.lines().has("DIN Y TOTAL 205 ORDINARY 196 VGML 9")
}

test "a FULL leg that has no figure is held, unless its special meals are added" {
  (profile, status, counts) = each(
    (airline(:included, :changes), "PARTIAL", "HELD (TOO MANY SPECIALS) TOTAL 0 VGML 10"),
    (airline(:added, :changes), "COMPLETE", "TOTAL 10 ORDINARY 0 VGML 10"),
  )

  text = confirmed(one_day_order, [amendment(1, "{leg_a} FULL\nDIN Y VGML 10")], profile)
  expect text.lines()[..3] == ["CONFIRM A7 THROUGH AMD 1 {status}", leg_a, "DIN Y {counts}"]
}

test "copies that differ in a FULL are disputed, and restate nothing" {
  expect confirmed(order, [
    amendment(1, "{leg_a} FULL\nDIN Y =190"),
    amendment(1, "{leg_a}\nDIN Y =190"),
  ]) == """
    CONFIRM A7 THROUGH AMD 1 PARTIAL
    DISPUTED AMD 1
    QX417/08JAN27 LHR-JFK
    DIN J HELD (MISSING AMENDMENT) TOTAL ? KSML ? OTHERS ?
    DIN Y HELD (MISSING AMENDMENT) TOTAL ? VGML ? OTHERS ?
    BRK CREW HELD (MISSING AMENDMENT) TOTAL ? OTHERS ?
    END

    """
}

test "CANCEL leaves a leg no trays, whichever of its lines has it" {
  body = each("{leg_a} CANCEL", "{leg_a}\n{leg_a} cancel", "{leg_a} CANCEL\n{leg_a} NEW")
  expect confirmed(order, [amendment(1, body)]) == """
    CONFIRM A7 THROUGH AMD 1 COMPLETE
    QX417/08JAN27 LHR-JFK CANCELLED
    DIN J TOTAL 0 ORDINARY 0
    DIN Y TOTAL 0 ORDINARY 0
    BRK CREW TOTAL 0 ORDINARY 0
    END

    """
}

test "a cancelled leg can be given meals again, counting from 0" {
  amendments: List<Text> = [amendment(1, "{leg_a} CANCEL"), amendment(2, "{leg_a}\nDIN Y +150")]
  expect confirmed(order, amendments) == """
      CONFIRM A7 THROUGH AMD 2 COMPLETE
      QX417/08JAN27 LHR-JFK
      DIN J TOTAL 0 ORDINARY 0
      DIN Y TOTAL 150 ORDINARY 150
      BRK CREW TOTAL 0 ORDINARY 0
      END

      """
}

test "even +0 brings a cancelled leg back" {
  text = confirmed(one_day_order, numbered(["{leg_a} CANCEL", "{leg_a}\nDIN Y +0"]))
  expect text.lines()[..3]
    == ["CONFIRM A7 THROUGH AMD 2 COMPLETE", leg_a, "DIN Y TOTAL 0 ORDINARY 0"]
}

test "a cancellation is held while a later amendment is missing" {
  expect confirmed(order, [amendment(1, "{leg_a} CANCEL")], sent_through: 2) == """
    CONFIRM A7 THROUGH AMD 2 PARTIAL
    MISSING AMD 2
    QX417/08JAN27 LHR-JFK CANCEL HELD (MISSING AMENDMENT)
    DIN J HELD (MISSING AMENDMENT) TOTAL ? KSML ? OTHERS ?
    DIN Y HELD (MISSING AMENDMENT) TOTAL ? VGML ? OTHERS ?
    BRK CREW HELD (MISSING AMENDMENT) TOTAL ? OTHERS ?
    END

    """
}

test "a cancellation is held on a leg that wasn't ordered, which is listed with no cabins" {
  (marks, status, ending) = each(
    ("CANCEL", "PARTIAL", "CANCEL HELD (LEG NOT ORDERED)"),
    ("CANCEL NEW", "COMPLETE", "CANCELLED"),
    ("NEW CANCEL", "COMPLETE", "CANCELLED"),
  )

  expect confirmed(order, [amendment(1, "{leg_c} {marks}")]) == """
    CONFIRM A7 THROUGH AMD 1 {status}
    QX417/08JAN27 LHR-JFK
    DIN J TOTAL 42 ORDINARY 41 KSML 1
    DIN Y TOTAL 200 ORDINARY 191 VGML 9
    BRK CREW TOTAL 12 ORDINARY 12
    QX417/09JAN27 LHR-JFK {ending}
    END

    """
}

test "a leg's mark is refused where it makes no sense" {
  (body, problem, line, word) = each(
    ("{leg_a} FULL\nDIN Y +0", Problem.change_in_full, 3, "+0"),
    ("{leg_a} FULL\nDIN Y 5 VGML -0", Problem.change_in_full, 3, "-0"),
    ("{leg_a}\nDIN Y +1\n{leg_a} FULL\nDIN J 5", Problem.change_in_full, 3, "+1"),
    ("{leg_a} FULL", Problem.no_meals, 2, "QX417/08JAN27"),
    ("{leg_a}\nDIN Y 5\n{leg_a} FULL", Problem.no_meals, 4, "QX417/08JAN27"),
    ("{leg_a} FULL FULL\nDIN Y 5", Problem.bad_leg, 2, "FULL"),
    ("{leg_a}\nDIN W 5\n{leg_a} FULL X\nDIN Y 5", Problem.unknown_cabin, 3, "W"),
    ("{leg_a} CANCEL\nDIN Y =0", Problem.cancelled_meals, 3, "DIN"),
    ("{leg_a}\nDIN Y =0\n{leg_a} CANCEL", Problem.cancelled_meals, 3, "DIN"),
    ("{leg_a} CANCEL\n{leg_a}\nDIN Y ONLY", Problem.cancelled_meals, 4, "DIN"),
    ("{leg_a} FULL CANCEL", Problem.full_and_cancel, 2, "CANCEL"),
    ("{leg_a} CANCEL NEW FULL\nDIN Y 5", Problem.full_and_cancel, 2, "FULL"),
    ("{leg_a} FULL\nDIN Y 5\n{leg_a} CANCEL", Problem.full_and_cancel, 4, "CANCEL"),
    ("{leg_a} CANCEL\n{leg_a} FULL\nDIN Y 5", Problem.full_and_cancel, 3, "FULL"),
    ("{leg_a}\n{leg_c} CANCEL", Problem.no_meals, 2, "QX417/08JAN27"),
  )

  expect confirmed(order, [amendment(1, body)]) fails Refusal(refusal)
    and refusal == Refusal { problem, line, word, amendment_index: 0 }
}

test "an order can't mark a leg" {
  word = each("FULL", "CANCEL")
  expect confirm(airline(), order.replace(leg_a, "{leg_a} {word}"), []) fails Refusal(refusal)
    and refusal == Refusal { problem: :mark_in_order, line: 2, word }
}

test "a whole order supersedes the amendments that were lost before it" {
  expect confirmed(order, [
    whole_order(2, "{leg_a}\nDIN Y 190 CHML 2"),
    amendment(3, "{leg_a}\nDIN Y 5\nBRK J +10"),
  ]) == """
    CONFIRM A7 THROUGH AMD 3 COMPLETE
    MISSING AMD 1 SUPERSEDED
    QX417/08JAN27 LHR-JFK
    DIN J TOTAL 0 ORDINARY 0
    DIN Y TOTAL 195 ORDINARY 193 CHML 2
    BRK J TOTAL 10 ORDINARY 10
    BRK CREW TOTAL 0 ORDINARY 0
    END

    """
}

test "a whole order doesn't supersede a later loss, however high its number" {
  text =
    confirmed(order, [whole_order(4_294_967_294, "{leg_a}\nDIN Y 1")], sent_through: 4_294_967_295)
  expect text.lines()[..3] == [
    "CONFIRM A7 THROUGH AMD 4294967295 PARTIAL",
    "MISSING AMD 1-4294967293 SUPERSEDED",
    "MISSING AMD 4294967295",
  ]
}

test "a whole order cancels the legs that it leaves out, and orders none without NEW" {
  (mark, status, trays) = each(
    (" NEW", "COMPLETE", "TOTAL 200 ORDINARY 191 VGML 9"),
    ("", "PARTIAL", "HELD (LEG NOT ORDERED) TOTAL 200 VGML 9"),
  )

  expect confirmed(order, [whole_order(1, "{leg_c}{mark}\nDIN Y 200 VGML 9")]) == """
    CONFIRM A7 THROUGH AMD 1 {status}
    QX417/08JAN27 LHR-JFK CANCELLED
    DIN J TOTAL 0 ORDINARY 0
    DIN Y TOTAL 0 ORDINARY 0
    BRK CREW TOTAL 0 ORDINARY 0
    QX417/09JAN27 LHR-JFK
    DIN Y {trays}
    END

    """
}

test "a whole order has to repeat a NEW that was lost" {
  (mark, status, trays) = each(
    (" NEW", "COMPLETE", "TOTAL 200 ORDINARY 200"),
    ("", "PARTIAL", "HELD (LEG NOT ORDERED) TOTAL 200"),
  )

  lines = confirmed(order, [whole_order(2, "{leg_c}{mark}\nDIN Y 200")]).lines()
  expect lines[..2] == ["CONFIRM A7 THROUGH AMD 2 {status}", "MISSING AMD 1 SUPERSEDED"]
  expect lines.last_items(3) == [leg_c, "DIN Y {trays}", "END"]
}

fn after_a_slip_and_a_dispute() -> List<Text> {
  [
    amendment(1, "{leg_c}\nDIN Y =190"),
    amendment(2, "{leg_a}\nDIN Y +1"),
    amendment(2, "{leg_a}\nDIN Y +2"),
    whole_order(3, "{leg_a}\nDIN Y =180"),
  ]
}

test "a whole order withdraws a stray leg, and supersedes a dispute" {
  expect confirmed(order, after_a_slip_and_a_dispute()) == """
    CONFIRM A7 THROUGH AMD 3 COMPLETE
    DISPUTED AMD 2 SUPERSEDED
    QX417/08JAN27 LHR-JFK
    DIN J TOTAL 0 ORDINARY 0
    DIN Y TOTAL 180 ORDINARY 180
    BRK CREW TOTAL 0 ORDINARY 0
    QX417/09JAN27 LHR-JFK CANCELLED
    DIN Y TOTAL 0 ORDINARY 0
    END

    """
}

test "a disputed whole order restates and supersedes nothing" {
  amendments = after_a_slip_and_a_dispute() + [amendment(3, "{leg_a}\nDIN Y =180")]
  expect confirmed(order, amendments) == """
      CONFIRM A7 THROUGH AMD 3 PARTIAL
      DISPUTED AMD 2
      DISPUTED AMD 3
      QX417/08JAN27 LHR-JFK
      DIN J HELD (MISSING AMENDMENT) TOTAL ? KSML ? OTHERS ?
      DIN Y HELD (MISSING AMENDMENT) TOTAL ? VGML ? OTHERS ?
      BRK CREW HELD (MISSING AMENDMENT) TOTAL ? OTHERS ?
      QX417/09JAN27 LHR-JFK CANCEL HELD (MISSING AMENDMENT)
      DIN Y HELD (MISSING AMENDMENT) TOTAL ? OTHERS ?
      END

      """
}

test "a leg that one copy of a whole order leaves out is held, whichever copy comes first" {
  var left: List<Text> = [
    whole_order(1, "{leg_a}\nDIN Y 200 VGML 9"),
    whole_order(1, one_day_meals),
    amendment(2, "{leg_a} FULL\nDIN Y 190"),
  ]

  first = left.remove(each(0..3))
  second = left.remove(each(0..2))
  expect confirmed(one_day_order, [first, second] + left) == """
    CONFIRM A7 THROUGH AMD 2 PARTIAL
    DISPUTED AMD 1
    {leg_a}
    DIN Y TOTAL 190 ORDINARY 190
    {leg_b} CANCEL HELD (MISSING AMENDMENT)
    DIN Y HELD (MISSING AMENDMENT) TOTAL ? OTHERS ?
    END

    """
}

test "copies of a whole order are disputed if only one has a needless mark" {
  meals = "{leg_a}\nDIN Y 180"
  marked = each("{leg_a} FULL\nDIN Y 180", "{meals}\n{leg_c} CANCEL")
  text = confirmed(order, [whole_order(1, meals), whole_order(1, marked)])
  expect text.lines().has("DISPUTED AMD 1")
}

test "a whole order withdraws a stray CANCEL only by leaving it out" {
  (repeated, ending) = each(("", "CANCELLED"), ("{leg_c} CANCEL", "CANCEL HELD (LEG NOT ORDERED)"))
  text =
    confirmed(order, [amendment(1, "{leg_c} CANCEL"), whole_order(2, "{leg_a} CANCEL\n{repeated}")])
  expect text.lines().has("{leg_a} CANCELLED") and text.lines().has("{leg_c} {ending}")
}

test "a whole order needs a leg with meals or CANCEL, and can't have changes" {
  (message, problem, line) = each(
    (whole_order(1, "{leg_a}\nDIN Y -3"), Problem.change_in_full, 3),
    (whole_order(1, leg_a), Problem.no_meals, 2),
    (whole_order(1, "{leg_a} CANCEL\nDIN Y 3"), Problem.cancelled_meals, 3),
    ("AMD A7 1 FULL\nEND", Problem.empty_message, 2),
    ("AMD A7 1 {each("CANCEL", "FULL FULL")}\n{leg_a} CANCEL\nEND", Problem.no_heading, 1),
  )

  expect confirmed(order, [message]) fails Refusal(refusal)
    and (refusal.problem, refusal.line) == (problem, line)
}

test "a whole order is filed by its number, and an order's heading can't have FULL" {
  expect read_heading("AMD A7 12 FULL\n") == Heading { reference: "A7", amendment: 12 }
  expect confirm(airline(), order.replace("A7", "A7 FULL"), []) fails Refusal(refusal)
    and refusal == Refusal { problem: :mark_in_order, line: 1, word: "FULL" }
}
