test "reads feet, inches and eighths" {
  expect parse("2-10-5") == Measure { feet: 2, inches: 10, eighths: 5 }
  expect parse("2-10-5").in_inches() == 34.625
  expect parse("0-0-0").in_inches() == 0.0
  expect parse("999-11-7").in_inches() == 11_999.875
  expect parse("01-03-0").text() == "1-3-0"
}

test "a plus or a minus is a sixteenth, and is reprinted as it was written" {
  expect parse("0-1-2+").in_inches() == 1.3125
  expect parse("0-1-3-").in_inches() == 1.3125
  expect parse("0-1-2+").text() == "0-1-2+"
  expect parse("0-1-3-").text() == "0-1-3-"
}

test "refuses what isn't a measurement" {
  word = each("", "-", "+", "3", "1-2", "1-2-", "1-2-3-4", "-1-2-3", "1-2-3++", "1-2.5-0", "l-2-3")
  expect parse(word) fails Problem.malformed
}

test "refuses a figure that's out of range, and doesn't carry it" {
  expect parse("1000-0-0") fails Problem.too_many_feet
  expect parse("1-12-0") fails Problem.too_many_inches
  expect parse("1-0-8") fails Problem.too_many_eighths
  expect parse("0-0-0-") fails Problem.below_zero
}

test "rounds to the nearest eighth" {
  expect nearest(11.95)?.text() == "1-0-0"
  expect nearest(34.68)?.text() == "2-10-5"
  expect nearest(-0.05)?.text() == "0-0-0"
  expect nearest(-0.2) is none
  expect nearest(F64.nan()) is none
}

test "a whole number of eighths survives the trip through a float" (measure: Measure) {
  exact = Measure { ..measure, shade: :exact }
  expect nearest(exact.in_inches()) == exact
}

test spell_nearest {
  -0.0000001 => "0-0-0"
  34.68      => "2-10-5"
  11.937     => "0-11-7"
  11.9374999 => "1-0-0"
  23_999.75  => "1999-11-6"
}

fn taken_as(word: Str) -> Text { parse_written(word).measure().text() }

test taken_as {
  "0mm"      => "0-0-0"
  "1mm"      => "0-0-0+"
  "2mm"      => "0-0-0+"
  "6mm"      => "0-0-2"
  "8mm"      => "0-0-2+"
  "9mm"      => "0-0-3"
  "304mm"    => "0-11-7+"
  "305mm"    => "1-0-0"
  "880mm"    => "2-10-5"
  "0880mm"   => "2-10-5"
  "304799mm" => "999-11-7+"
  "0-0-3-"   => "0-0-3-"
}

test "millimeters are just digits and mm" {
  word = each(
    "mm",
    "9",
    "9.5mm",
    "9.0mm",
    "9mm+",
    "9mm-",
    "+9mm",
    "-9mm",
    "-0mm",
    "9MM",
    "9Mm",
    "9m",
    "9cm",
    "9in",
    "9 mm",
    "9mmmm",
    "1,000mm",
    "1_000mm",
    "1e3mm",
    "0-0-3mm",
    "99999999999999999999mm",
  )
  expect parse_written(word) fails Problem.malformed
}

expect parse_written("304800mm") fails Problem.too_many_millimeters
