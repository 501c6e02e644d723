// The legs, messages and calls that the tests of the whole library share.
import ../mealorders { confirm, make_sheet, write_confirmation, write_sheet }
import ../src/profile { Profile }
import ../src/samples { airline }

// B is another flight on A's day, and C is A's flight on the next day.
pub const leg_a = "QX417/08JAN27 LHR-JFK"
pub const leg_b = "QX90/08JAN27 LHR-SIN"
pub const leg_c = "QX417/09JAN27 LHR-JFK"

pub const one_day_meals = "{leg_a}\nDIN Y 200 VGML 9\n{leg_b}\nDIN Y 150"
pub const one_day_order = "ORDER A7\n{one_day_meals}\nEND"

// The conventions of the command's sample.
pub const sample_profile = airline(:included, :changes)

pub type Letter = u8 where 'A' <= it <= 'Z'

// The body is all that comes between the heading and END.
pub fn amendment(number: Int, body: Str) -> Text { "AMD A7 {number}\n{body}\nEND" }

pub fn whole_order(number: Int, body: Str) -> Text { "AMD A7 {number} FULL\n{body}\nEND" }

// Makes amendments of the bodies, numbered from 1.
pub fn numbered(bodies: [Text]) -> List<Text> {
  List.filled_by(bodies.size, at => amendment(at + 1, bodies[at]))
}

pub fn confirmed(
  order: Str,
  amendments: [Text],
  profile: Profile = sample_profile,
  sent_through: u32 = 0,
) -> Text {
  write_confirmation(confirm(profile, order, amendments, sent_through))
}

pub fn sheet_for(
  order: Str,
  amendments: [Text],
  profile: Profile = sample_profile,
  sent_through: u32 = 0,
) -> Text {
  write_sheet(make_sheet(profile, order, amendments, sent_through))
}
