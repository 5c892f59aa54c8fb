// The numbers that a person types, and how each is read.
import time
import ./farm { max_farm_hours, max_frames, max_machines, max_reserve }
import ./layers { Layer }
import ./pass { hour_ms, max_samples, max_test_ms }

type Hundredths = Decimal(2)
type Thousandths = Decimal(3)

pub type Field = samples(Layer) | time(Layer) | setup | frames | machines | hours | reserve

// Returns a count, or milliseconds for a time. It's none if the text isn't a value for this field.
pub fn Field.read(self, text: Str) -> Int? {
  typed = text.trim()
  match self {
    :samples(_) => within(typed.parse_digits(10), 1, max_samples)
    :time(_) => within(read_ms(typed), 1, max_test_ms)
    :setup => within(read_ms(typed), 0, max_test_ms)
    :frames => within(typed.parse_digits(10), 1, max_frames)
    :machines => within(typed.parse_digits(10), 1, max_machines)
    :hours => (try within(Hundredths.read(typed)?.units, 1, 100 * max_farm_hours)) * (hour_ms / 100)
    :reserve => within(typed.parse_digits(10), 0, max_reserve)
  }
}

// A count is read as the number that was typed, and refused if it's out of range.
pub proof fn counts_are_read_as_typed(layer: Layer, n: Size) {
  claim Field.samples(layer).read("{n}") == if 1 <= n <= 100_000 { some(n) } else { none }
  claim Field.frames.read("{n}") == if 1 <= n <= 1_000_000 { some(n) } else { none }
  claim Field.machines.read("{n}") == if 1 <= n <= 100_000 { some(n) } else { none }
  claim Field.reserve.read("{n}") == if n <= 90 { some(n) } else { none }
}

// So is a budget that's written to the hundredth of an hour.
pub proof fn hours_are_read_as_typed(hours: Hundredths) {
  claim Field.hours.read("{hours}")
    == if 1 <= hours.units <= 1_000_000_000 { some(36_000 * hours.units) } else { none }
}

// What to tell someone whose text couldn't be read.
pub fn Field.advice(self) -> Text {
  match self {
    :samples(_) => "Type a whole number from 1 to {max_samples}."
    :time(_) => "Type a time above zero, such as 90, 1:30 or 1m 30s."
    :setup => "Type a time such as 0, 90, 1:30 or 1m 30s."
    :frames => "Type a whole number from 1 to {max_frames}."
    :machines => "Type a whole number from 1 to {max_machines}."
    :hours => "Type a number above zero, such as 1200 or 7.25."
    :reserve => "Type a whole number from 0 to {max_reserve}."
  }
}

fn within(number: Int?, least: Int, most: Int) -> Int? {
  if least <= (try number) <= most { number } else { none }
}

fn read_thousandths(text: Str) -> Int? {
  if text.starts_with("-") { return none }
  (try Thousandths.read(text)).units
}

// Render logs write times in several ways: 90.5, 01:30.50 and 1m 30.5s all mean the same.
fn read_ms(text: Str) -> Int? {
  if text.has(':') { return read_clock_ms(text) }
  read_thousandths(text) else read_units_ms(text)
}

fn read_clock_ms(text: Str) -> Int? {
  (minutes, seconds) = match text.split(':').list() {
    [m, s] => (try read_count(m), s)
    [h, m, s] => (60 * (try read_count(h)) + (try within(read_count(m), 0, 59)), s)
    else => return none
  }

  60_000 * minutes + (try within(read_thousandths(seconds), 0, 59_999))
}

fn read_count(text: Str) -> Int? { within(text.parse_digits(10), 0, max_test_ms) }

fn read_units_ms(text: Str) -> Int? {
  if text.has('-') { return none }
  time.parse_duration(text)?.ms()
}
