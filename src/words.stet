// Reads the words that messages are made of. They're already in upper case.
import time
import ./counts { Entry }

const months: List<Text> = [
  "JAN", "FEB", "MAR", "APR", "MAY", "JUN", "JUL", "AUG", "SEP", "OCT", "NOV", "DEC",
]

pub fn read_number(digits: Str) -> u32? { u32.of(try digits.parse_digits(10)) }

// A count as it's written. One with +, - or = says what it means, but a bare one depends on the
// airline and on where it stands.
pub type WrittenCount = bare(u32) | signed(Entry)

// Reads 40, =40, +3 or -3.
pub fn read_count(word: Str) -> WrittenCount? {
  if word.strip_prefix("=") is some(digits) { return :signed(:replace(try read_number(digits))) }
  if word.strip_prefix("+") is some(digits) { return :signed(:add(try read_number(digits))) }
  if word.strip_prefix("-") is some(digits) {
    fewer = try read_number(digits)

    // Copies of an amendment are compared by their entries, and -0 says the same as +0.
    return :signed(if fewer == 0 { :add(0) } else { :subtract(fewer) })
  }

  :bare(try read_number(word))
}

// Reads 08JAN27 or 8JAN27, in the years from 2000 to 2099.
pub fn read_date(word: Str) -> time.Date? {
  if word.size is not 6 | 7 { return none }
  month_at = word.size - 5
  day = try read_number(try word.slice(0, month_at))
  month_name = try word.slice(month_at, month_at + 3)
  month = try months.find_where(name => name == month_name)
  year = try read_number(try word.slice(month_at + 3, word.size))
  time.Date.of(2000 + Int(year), month + 1, day)
}

pub fn write_date(date: time.Date) -> Text {
  "{date.day.zero_pad(2)}{months[date.month - 1]}{(date.year % 100).zero_pad(2)}"
}

// Reads what follows the airline's code, as in 417, 0417 or 417A, and drops the leading zeros.
pub fn read_flight_number(word: Str) -> Text? {
  suffix = if word.bytes.last() is some('A'..='Z') { word.last_bytes(1) } else { "" }
  "{try read_number(word.trim_suffix(suffix))}{suffix}"
}

// Reads LHR-JFK.
pub fn read_route(word: Str) -> (Str, Str)? {
  (origin, rest) = word.cut('-')
  destination = try rest
  if is_airport(origin) and is_airport(destination) { (origin, destination) } else { none }
}

fn is_airport(word: Str) -> Bool { word.size == 3 and word.bytes.all(byte => byte is 'A'..='Z') }

pub fn is_reference(word: Str) -> Bool {
  word.bytes.all(byte => byte is 'A'..='Z' | '0'..='9' | '-' | '/' | '.' | '_')
}
