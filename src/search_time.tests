import json

fn moment_of(text: Str) -> Moment? { SearchTime.read(text)?.moment }

// How the library reads a field that's a Moment.
fn as_field(text: Str) -> Moment? { json.try_decode<Moment>(json.quote(text)) }

test "a date alone is the midnight UTC that begins it" (day: time.DayNumber) {
  expect moment_of("{time.Date.from_day_number(day)}") == Moment.from_seconds(day * 86_400)
}

test "a time with no zone is in UTC" (moment: Moment) {
  expect moment_of("{moment}".trim_suffix("Z")) == moment
}

expect moment_of("1970-01-02T03:04:05") == Moment.epoch() + 27h + 4m + 5s
expect moment_of("1970-01-01T00:00:00.5") == Moment.epoch() + 500ms
expect moment_of("1970-01-01T00:00:00.0000019") == Moment.epoch() + 1us

test "a time with a zone is read as any Moment is" (moment: Moment) {
  for zone in ["Z", "z", "-08:00", "+05:30", "+0530", "-08"] {
    text = "{moment}".replace("Z", zone)
    expect moment_of(text) == as_field(text)
  }
}

test "a time with a zone may be outside the years 0 to 9999" {
  text = each("0000-01-01T00:00:00+01:00", "9999-12-31T23:59:60Z", "+010000-01-01T00:00:00Z")
  expect moment_of(text) is some(moment) and moment == as_field(text)
}

test "part of a date or of a time is refused, and so is one that doesn't exist" {
  texts = [
    "2024", "2024-01", "2024-1-2", "20240102", "2023-02-29", "2024-01-02T", "2024-01-02Z",
    "2024-01-02-08:00", "2024-01-02T03", "2024-01-02T03:04", "2024-01-02T03:04:05.",
    "2024-01-02T24:00:00", "2024-02-30T00:00:00",
  ]
  for text in texts { expect moment_of(text) is none }
}

// In a query, a `+` that isn't escaped is a space.
test "an offset that has lost its sign isn't taken for UTC" {
  expect moment_of(each("2024-01-02T03:04:05 01:00", "2024-01-02 01:00")) is none
}
