// The model test has one airline, with short codes and small counts. These take any airline's codes
// and counts of any size from a message to its confirmation, through the parts that aren't proved.
import sim
import ../mealorders { confirm, make_sheet, write_confirmation, write_sheet }
import ../src/profile { AmendmentStyle, Profile }
import ../src/refusals { Problem, Refusal }
import ../src/samples { airline }
import ../src/slots { Cabin }
import ./helpers { Letter, confirmed, leg_a }

type Digit = Int where 0 <= it <= 9

// It's too short to be CREW or ONLY, and ends in a digit if it has one, as U2 does.
type Code { letters: [Letter; 2], digit: Digit? }

fn Code.text(self) -> Text {
  @letters.map(letter => "{Char(letter)}").join("")
    + if @digit is some(digit) { "{digit}" } else { "" }
}

fn profile_of(codes: [Code; 4], amendment_style: AmendmentStyle = :changes) -> Profile {
  Profile {
    airline: codes[0].text(),
    special_rule: :added,
    amendment_style,
    services: [codes[1].text()],
    cabins: [codes[2].text()],
    specials: [codes[3].text()],
  }
}

test "any airline's codes and counts come out as they went in" (
  codes: [Code; 4],
  style: AmendmentStyle,
  ordered: u32,
  amended: u32,
  specials: u32,
) {
  profile = profile_of(codes, style)
  place = "{profile.airline}417/08JAN27 LHR-JFK\n{profile.services[0]} {profile.cabins[0]}"
  order = "ORDER A7\n{place} {ordered} {profile.specials[0]} {specials}\nEND"

  ordinary = Int(amended) + if style is :changes { Int(ordered) } else { 0 }
  listed = if specials == 0 { "" } else { " {profile.specials[0]} {specials}" }
  expect write_confirmation(confirm(profile, order, ["AMD A7 1\n{place} {amended}\nEND"])) == """
    CONFIRM A7 THROUGH AMD 1 COMPLETE
    {place} TOTAL {ordinary + Int(specials)} ORDINARY {ordinary}{listed}
    END

    """

  after_gap = "AMD A7 2\n{place} ={amended} {profile.specials[0]} ={specials}\nEND"
  expect write_confirmation(confirm(profile, order, [after_gap])) == """
    CONFIRM A7 THROUGH AMD 2 PARTIAL
    MISSING AMD 1
    {place} HELD (MISSING AMENDMENT) ORDINARY {amended} {profile.specials[0]} {specials} OTHERS ?
    END

    """
}

test "part of a service, a cabin or a special meal isn't taken for it" (codes: [Code; 4]) {
  cuts: List<(Int, Problem)> = [(1, :unknown_service), (2, :unknown_cabin), (3, :unknown_special)]
  for (at, problem) in cuts {
    var words = codes.map(code => code.text())
    words[at].truncate(words[at].size - 1)
    order = "ORDER A7\n{words[0]}417/08JAN27 LHR-JFK\n{words[1]} {words[2]} 5 {words[3]} 1\nEND"
    expect confirm(profile_of(codes), order, []) fails Refusal(refusal)
      and refusal.problem == problem
  }
}

test "a service that has a / in it isn't taken for a leg" {
  profile = Profile { ..airline(), services: ["B/F"] }
  expect confirmed("ORDER A7\n{leg_a}\nB/F Y 5\nEND", [], profile)
    == "CONFIRM A7 COMPLETE\n{leg_a}\nB/F Y TOTAL 5 ORDINARY 5\nEND\n"
}

fn in_any_case(text: Str) -> Text {
  text.bytes.map(byte => "{Char(sim.one_of([byte, byte.lower_ascii()]))}").join("")
}

// The codes in upper case, and the way that each is first spelled, in the profile's order.
fn first_spellings(codes: [Text]) -> Map<Text, Text> {
  var spellings = Map<Text, Text>()
  for code in codes { _ = spellings.get_or_insert(code.upper_ascii(), code) }
  spellings
}

test "the data has a profile's own spellings, and the text is the same for any" (
  drawn: [Code; 3],
  is_held: Bool,
) {
  // Each code is listed twice, and the messages order every one in every place.
  codes = drawn.map(code => code.text()) + drawn.map(code => code.text())
  upper = Profile { ..airline(:added), services: codes, cabins: codes, specials: codes }
  profile = Profile {
    ..upper,
    services: codes.map(code => in_any_case(code)),
    cabins: (["CREW"] + codes).map(code => in_any_case(code)),
    specials: codes.map(code => in_any_case(code)),
  }

  specials = first_spellings(profile.specials)
  meals = specials.map((code, _) => " {code} 1").join("")
  var order = "ORDER A7\nQX417/08JAN27 LHR-JFK\n", places = List<(Text, Cabin)>()
  for service, service_spelling in first_spellings(profile.services) {
    for cabin, cabin_spelling in first_spellings(profile.cabins[1..]) {
      order.add("{service} {cabin}{meals}\n")
      places.push((service_spelling, :passengers(cabin_spelling)))
    }

    order.add("{service} CREW{meals}\n")
    places.push((service_spelling, :crew))
  }

  order = in_any_case(order + "END")
  through: u32 = if is_held { 1 } else { 0 }
  confirmation = confirm(profile, order, [], through)
  sheet = make_sheet(profile, order, [], through)
  expect write_confirmation(confirmation) == write_confirmation(confirm(upper, order, [], through))
  expect write_sheet(sheet) == write_sheet(make_sheet(upper, order, [], through))
  expect confirmation.cabins.map(line => (line.slot.service, line.slot.cabin)) == places
  expect sheet.lines.map(line => (line.batch.service, line.batch.cabin)) == places

  spelled = specials.keys().sorted().map(code => specials[code])
  for line in confirmation.cabins {
    expect spelled == match line.outcome {
      :confirmed(trays) => trays.specials.map(special => special.code)
      :held(hold) => hold.specials.map(special => special.code)
    }
  }

  for line in sheet.lines {
    if line.outcome is :confirmed(trays) {
      expect spelled == trays.specials.map(special => special.code)
    }
  }
}
