// Which fault is reported when there are several.
import ../mealorders { confirm, make_sheet }
import ../src/refusals { Refusal }
import ./helpers { amendment, leg_a, leg_b, leg_c, one_day_order, sample_profile }

fn expect_refusal(amendments: [Text], expected: Refusal) {
  expect confirm(sample_profile, one_day_order, amendments) fails Refusal(refusal)
    and refusal == expected
  expect make_sheet(sample_profile, one_day_order, amendments) fails Refusal(refusal)
    and refusal == expected
}

test "a leg's line that can't be read is reported before a lack of meals above it" {
  expect_refusal([amendment(1, "{leg_a}\nQX90/30FEB27 LHR-SIN\nDIN Y 5")], Refusal {
    problem: :bad_leg,
    line: 3,
    word: "QX90/30FEB27",
    amendment_index: 0,
  })
}

test "a lack of meals is reported before any other fault on a later leg" {
  later = each("{leg_b}\nDIN W 5", "{leg_b}", "{leg_c} FULL\nDIN Y 5")
  expect_refusal([amendment(1, "{leg_c} CANCEL\n{leg_a}\n{later}")], Refusal {
    problem: :no_meals,
    line: 3,
    word: "QX417/08JAN27",
    amendment_index: 0,
  })
}

test "a lack of meals is reported before an earlier bare number" {
  expect_refusal([amendment(1, "{leg_a}\nDIN Y =210 VGML 9\n{leg_b}")], Refusal {
    problem: :no_meals,
    line: 4,
    word: "QX90/08JAN27",
    amendment_index: 0,
  })
}

test "a lack of END is reported before an earlier fault" {
  expect_refusal(["AMD A7 1\n{leg_a}\nDIN W 5\nDIN Y 5"], Refusal {
    problem: :no_end,
    line: 4,
    word: "",
    amendment_index: 0,
  })
}

test "an unknown service is reported before its lack of a leg, or of a leg that takes meals" {
  (body, line) = each(("LUN Y 5\n{leg_a}\nDIN Y 5", 2), ("{leg_a} CANCEL\nLUN Y 5", 3))
  expect_refusal([amendment(1, body)], Refusal {
    problem: :unknown_service,
    line,
    word: "LUN",
    amendment_index: 0,
  })
}

test "the first amendment in the list is reported, whatever its number" {
  expect_refusal([amendment(2, "{leg_a}\nDIN W 5"), amendment(1, "{leg_a}\nLUN Y 5")], Refusal {
    problem: :unknown_cabin,
    line: 3,
    word: "W",
    amendment_index: 0,
  })
}
