// Numbers with no sign, from an airline that sends changes, where they may not be meant as changes.
import ../mealorders { confirm, make_sheet, write_confirmation, write_sheet }
import ../src/profile { AmendmentStyle }
import ../src/samples { airline }

const leg_a = "QX417/08JAN27 LHR-JFK"
const leg_b = "QX90/08JAN27 LHR-SIN"
const leg_c = "QX417/09JAN27 LHR-JFK"
const order = "ORDER A7\n{leg_a}\nDIN Y 200 VGML 9\n{leg_b}\nDIN Y 150\nEND"

// C isn't in the order, so this is held.
const stray = "{leg_c}\nDIN Y 180 VGML 4"
const resent = "{leg_c} NEW\nDIN Y 180 VGML 4"

// Makes amendments of them, numbered from 1.
fn numbered(bodies: [Text]) -> List<Text> {
  List.filled_by(bodies.size, at => "AMD A7 {at + 1}\n{bodies[at]}\nEND")
}

fn confirmed(bodies: [Text], style: AmendmentStyle = :changes) -> Text {
  write_confirmation(confirm(airline(:included, style), order, numbered(bodies)))
}

fn with_leg_c(heading: Str, counts: Str) -> Text {
  """
    CONFIRM A7 THROUGH {heading}
    {leg_a}
    DIN Y TOTAL 200 ORDINARY 191 VGML 9
    {leg_b}
    DIN Y TOTAL 150 ORDINARY 150
    {leg_c}
    DIN Y {counts}
    END

    """
}

test "a leg that's sent again with NEW is held, whichever of its lines has the mark" {
  again = each(resent, "{leg_c}\nDIN Y 180\n{leg_c} NEW\nDIN Y VGML 4")
  expect confirmed([stray, again])
    == with_leg_c("AMD 2 PARTIAL", "HELD (MAY BE A REPEAT) TOTAL ? VGML ?")

  sheet = make_sheet(airline(:included, :changes), order, numbered([stray, again]))
  expect write_sheet(sheet) == """
    SHEET A7 THROUGH AMD 2 PARTIAL
    08JAN27
    DIN Y TOTAL 350 ORDINARY 341 VGML 9
    09JAN27
    DIN Y HELD (MAY BE A REPEAT)
    END

    """
}

test "a count that may be a repeat stays unknown until it's replaced" {
  (body, status, counts) = each(
    ("{leg_c}\nDIN Y =180 VGML =4", "COMPLETE", "TOTAL 180 ORDINARY 176 VGML 4"),
    ("{leg_c}\nDIN Y =180 ONLY", "COMPLETE", "TOTAL 180 ORDINARY 180"),
    ("{leg_c} FULL\nDIN Y 170", "COMPLETE", "TOTAL 170 ORDINARY 170"),
    ("{leg_c}\nDIN Y =180", "PARTIAL", "HELD (MAY BE A REPEAT) TOTAL 180 VGML ?"),
    ("{leg_c}\nDIN Y -999 VGML +1", "PARTIAL", "HELD (MAY BE A REPEAT) TOTAL ? VGML ?"),
  )

  expect confirmed([stray, resent, body]) == with_leg_c("AMD 3 {status}", counts)
}

test "a possible repeat comes after BELOW ZERO, and before TOO MANY SPECIALS" {
  (meals, counts) = each(
    ("180 VGML -5", "HELD (BELOW ZERO) TOTAL ? VGML ?"),
    ("-181 VGML 4", "HELD (BELOW ZERO) TOTAL ? VGML ?"),
    ("VGML 4 KSML 181", "HELD (MAY BE A REPEAT) TOTAL 180 KSML 181 VGML ?"),
  )

  expect confirmed([stray, "{leg_c} NEW\nDIN Y {meals}"]) == with_leg_c("AMD 2 PARTIAL", counts)
}

test "a held leg is confirmed by a NEW that can't be a repeat" {
  (body, style, counts) = each<(Text, AmendmentStyle, Text)>(
    ("{leg_c} NEW FULL\nDIN Y 180 VGML 4", :changes, "TOTAL 180 ORDINARY 176 VGML 4"),
    (resent, :replacements, "TOTAL 180 ORDINARY 176 VGML 4"),
    ("{leg_c} NEW\nDIN Y 0 KSML 2", :changes, "TOTAL 180 ORDINARY 174 KSML 2 VGML 4"),
    ("{leg_c} NEW\nDIN Y +5", :changes, "TOTAL 185 ORDINARY 181 VGML 4"),
  )

  expect confirmed([stray, body], style) == with_leg_c("AMD 2 COMPLETE", counts)
}

test "copies that say 180 and +180 are disputed on a NEW leg, and only there" {
  (mark, meals) = (each("", " NEW"), each(0, 180))
  copies = ["", "+"].map(sign => "AMD A7 1\n{leg_c}{mark}\nDIN Y {sign}{meals}\nEND")
  expect confirm(airline(:included, :changes), order, copies).disputed.has(1)
    == (mark == " NEW" and meals > 0)
}
