// Small values that the tests of several modules share.
import time
import ./counts { Entry }
import ./inbox { Amendment, AmendmentNumber }
import ./profile { AmendmentStyle, Profile }
import ./slots { Instructions, Leg, Slot }
import ./tally { Instruction }
import ./trays { SpecialRule }

pub fn dinner_in(cabin: Str) -> Slot {
  date = time.Date.of(2027, 1, 8) else panic("it's a real date")
  leg = Leg { date, flight: "QX417", origin: "LHR", destination: "JFK" }
  Slot { leg, service: "DIN", cabin: :passengers(cabin) }
}

pub fn figure_for(cabin: Str, entry: Entry) -> Instructions {
  Map.of_pairs([(dinner_in(cabin), Instruction { figure: entry })])
}

pub fn amend(number: AmendmentNumber, cabin: Str, entry: Entry) -> Amendment {
  Amendment { number, instructions: figure_for(cabin, entry) }
}

pub fn airline(
  special_rule: SpecialRule = :included,
  amendment_style: AmendmentStyle = :replacements,
) -> Profile {
  Profile {
    airline: "QX",
    special_rule,
    amendment_style,
    services: ["DIN", "BRK"],
    cabins: ["F", "J", "Y"],
    specials: ["VGML", "KSML", "CHML"],
  }
}
