// Legs that an amendment adds, on purpose or by mistake.
import ../mealorders { confirm }
import ../src/samples { airline }
import ./helpers { amendment, confirmed, leg_a, leg_c }

const order = "ORDER A7\n{leg_a}\nDIN Y 200 VGML 9\nEND"

test "an amendment adds a leg by marking it NEW" {
  expect confirmed(order, [amendment(1, "{leg_c} NEW\nDIN Y =190")]) == """
    CONFIRM A7 THROUGH AMD 1 COMPLETE
    QX417/08JAN27 LHR-JFK
    DIN Y TOTAL 200 ORDINARY 191 VGML 9
    QX417/09JAN27 LHR-JFK
    DIN Y TOTAL 190 ORDINARY 190
    END

    """
}

test "NEW restates nothing on a leg that's already ordered" {
  expect confirmed(order, [amendment(1, "{leg_a} NEW\nDIN Y +5")]) == """
    CONFIRM A7 THROUGH AMD 1 COMPLETE
    QX417/08JAN27 LHR-JFK
    DIN Y TOTAL 205 ORDINARY 196 VGML 9
    END

    """
}

test "NEW is harmless in the order" {
  marked = order.replace(leg_a, "{leg_a} NEW")
  expect confirm(airline(), marked, []) == confirm(airline(), order, [])
}

test "copies that mark different legs are disputed, even if the leg is already ordered" {
  leg = each(leg_c, leg_a)
  copies: List<Text> = [amendment(1, "{leg} NEW\nDIN Y =190"), amendment(1, "{leg}\nDIN Y =190")]
  expect confirm(airline(), order, copies).disputed == [1]
}

test "copies that mark the same legs agree, whichever lines they mark" {
  first = amendment(1, "{leg_c} NEW\nDIN Y 1\n{leg_c}\nDIN J 2\n{leg_a} NEW\nDIN J 3")
  second = amendment(1, "{leg_a} NEW\nDIN J 3\n{leg_c} NEW\nDIN J 2\nDIN Y 1")
  expect confirm(airline(), order, [first, second]).is_complete()
}

test "a leg with a mistyped date is held, and the others are confirmed" {
  expect confirmed(order, [amendment(1, "{leg_c}\nDIN Y =190")]) == """
    CONFIRM A7 THROUGH AMD 1 PARTIAL
    QX417/08JAN27 LHR-JFK
    DIN Y TOTAL 200 ORDINARY 191 VGML 9
    QX417/09JAN27 LHR-JFK
    DIN Y HELD (LEG NOT ORDERED) TOTAL 190
    END

    """
}

test "every cabin on a leg that wasn't ordered is held, even the crew or one at 0" {
  meals = "DIN J =0 ONLY\nDIN Y -3\nDIN CREW +3 KSML +1"
  expect confirmed(order, [amendment(1, "QX417/08JAN27 LHR-EWR\n{meals}")]) == """
    CONFIRM A7 THROUGH AMD 1 PARTIAL
    QX417/08JAN27 LHR-EWR
    DIN J HELD (LEG NOT ORDERED) TOTAL 0
    DIN Y HELD (LEG NOT ORDERED) TOTAL ?
    DIN CREW HELD (LEG NOT ORDERED) TOTAL 3 KSML 1
    QX417/08JAN27 LHR-JFK
    DIN Y TOTAL 200 ORDINARY 191 VGML 9
    END

    """
}

test "a later NEW orders a leg, and a new service or cabin needs none" {
  expect confirmed(order, [
    amendment(1, "{leg_c}\nDIN Y =190"),
    amendment(2, "{leg_c} new\nDIN Y +2\n{leg_a}\nBRK J +10"),
  ]) == """
    CONFIRM A7 THROUGH AMD 2 COMPLETE
    QX417/08JAN27 LHR-JFK
    DIN Y TOTAL 200 ORDINARY 191 VGML 9
    BRK J TOTAL 10 ORDINARY 10
    QX417/09JAN27 LHR-JFK
    DIN Y TOTAL 192 ORDINARY 192
    END

    """
}

test "a missing amendment is given as the reason before a leg that wasn't ordered" {
  (mark, restated) =
    each(("", "HELD (LEG NOT ORDERED) TOTAL 190"), (" NEW", "TOTAL 190 ORDINARY 190"))

  expect confirmed(order, [amendment(2, "{leg_c}{mark}\nDIN J =20\nDIN Y =190 ONLY")]) == """
    CONFIRM A7 THROUGH AMD 2 PARTIAL
    MISSING AMD 1
    QX417/08JAN27 LHR-JFK
    DIN Y HELD (MISSING AMENDMENT) TOTAL ? VGML ? OTHERS ?
    QX417/09JAN27 LHR-JFK
    DIN J HELD (MISSING AMENDMENT) TOTAL 20 OTHERS ?
    DIN Y {restated}
    END

    """
}

test "a disputed amendment orders no leg, even one that both copies mark" {
  other_copy = each(amendment(1, "{leg_c}\nDIN Y =190"), amendment(1, "{leg_c} NEW\nDIN Y =191"))
  expect confirmed(order, [
    amendment(1, "{leg_c} NEW\nDIN Y =190"),
    other_copy,
    amendment(2, "{leg_c}\nDIN Y =180 ONLY"),
  ]) == """
    CONFIRM A7 THROUGH AMD 2 PARTIAL
    DISPUTED AMD 1
    QX417/08JAN27 LHR-JFK
    DIN Y HELD (MISSING AMENDMENT) TOTAL ? VGML ? OTHERS ?
    QX417/09JAN27 LHR-JFK
    DIN Y HELD (LEG NOT ORDERED) TOTAL 180
    END

    """
}

test "a loss doesn't undo the NEW before it" {
  text = confirmed(order, [
    amendment(1, "{leg_c} NEW\nDIN Y =190"),
    amendment(3, "{leg_c}\nDIN Y =180 ONLY"),
  ])

  expect text.lines().has("DIN Y TOTAL 180 ORDINARY 180")
}
