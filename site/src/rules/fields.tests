const fog_time = Field.time(:fog)

test "a time is read as render logs write it" {
  for text in ["90.5", " 90.500 ", "1:30.5", "01:30.50", "0:01:30.5", "1m30.5s", "1m 30.5s"] {
    expect fog_time.read(text) == 90_500
  }
}

test "hours can be part of a time" {
  expect fog_time.read("2:03:04") == 7_384_000
  expect fog_time.read("2h 3m 4s") == 7_384_000
  expect fog_time.read("75:00") == 4_500_000
}

test "a time that's unclear is refused" {
  for text in ["", "0", "-5", "1:75", "1:60:00", "1:-0", "1:", "1m 30", "2m -1s", "1,5", "1001h"] {
    expect fog_time.read(text) is none
  }
}

test "a slip in a time's units is refused, and isn't added up" {
  for text in ["1m 30m", "1s 30s", "1s 30m", "1m 0", "0 30s"] { expect fog_time.read(text) is none }
}

test "only loading may take no time" {
  expect Field.setup.read("0") == 0
  expect Field.setup.read("") is none
}

test "samples are whole numbers" {
  expect Field.samples(:fog).read("100000") == 100_000
  for text in ["0", "2.5", "-4", "100001", "1e3", "99999999999999999999"] {
    expect Field.samples(:fog).read(text) is none
  }
}

test "farm hours may have a fraction, but no comma, which could mean two things" {
  expect Field.hours.read("7.5") == 27_000_000
  expect Field.hours.read("0") is none and Field.hours.read("-2") is none
}

type TimeMs = Int where 1 <= it <= 3_600_000_000
type BudgetHundredths = Int where 1 <= it <= 1_000_000_000

test "any time reads the same in each way of writing it" (ms: TimeMs, layer: Layer) {
  (seconds, fraction) = (ms / 1000, (ms % 1000).zero_pad(3))
  (hours, minutes) = (seconds / 3600, seconds / 60)
  for text in [
    "{seconds}.{fraction}",
    "{minutes}:{(seconds % 60).zero_pad(2)}.{fraction}",
    "{hours}:{(minutes % 60).zero_pad(2)}:{(seconds % 60).zero_pad(2)}.{fraction}",
    "{minutes}m{seconds % 60}.{fraction}s",
    " {hours}h {minutes % 60}m {seconds % 60}.{fraction}s ",
  ] {
    expect Field.time(layer).read(text) == ms and Field.setup.read(text) == ms
  }
}

test "any budget is read to the hundredth of an hour" (hundredths: BudgetHundredths) {
  text = "{hundredths / 100}.{(hundredths % 100).zero_pad(2)}"
  expect Field.hours.read(text) == hundredths * 36_000
  expect Field.hours.read("{text}5") is none and Field.hours.read(text.replace(".", ",")) is none
}

test "times and budgets stop at their limits" {
  expect fog_time.read("1000h") == 3_600_000_000 and fog_time.read("1000h 1ms") is none
  expect Field.hours.read("10000000") == 36_000_000_000_000
  expect Field.hours.read("10000000.01") is none
}

test "no text makes a field panic" (field: Field, text: Text, a: u64, b: u64) {
  for typed in [text, "{a}", "{a}:{b}", "{a}:{b}:{a}", "{a}h {b}h"] { _ = field.read(typed) }
}
