// A length as a table of offsets writes it: 2-10-5 is 2 feet, 10 inches and 5 eighths. It can
// also be written in millimeters, as in 880mm, which stands for the nearest sixteenth of an inch.

pub type Feet = Int where 0 <= it <= 999
pub type Inches = Int where 0 <= it <= 11
pub type Eighths = Int where 0 <= it <= 7
pub type Millimeters = Int where 0 <= it <= 304_799

// A designer marks a length that falls between two eighths with a plus or a minus.
pub table Shade | mark: Str | sixteenths: Int {
  exact         | ""        | 0
  over          | "+"       | 1
  under         | "-"       | -1
}

pub data Measure { feet: Feet, inches: Inches, eighths: Eighths, shade: Shade = :exact }
  where feet > 0 or inches > 0 or eighths > 0 or shade is not :under

// A length in the form that the builder wrote it. All the work is done on its `measure`, so no
// answer can come out in millimeters.
pub type Written = imperial(Measure) | metric(Millimeters)

pub table Problem      | message: Str {
  malformed            | "write feet-inches-eighths, as in 2-10-5, or whole millimeters, as in 880mm"
  too_many_feet        | "the feet go up to 999"
  too_many_inches      | "the inches go up to 11"
  too_many_eighths     | "the eighths go up to 7"
  too_many_millimeters | "the millimeters go up to 304799"
  below_zero           | "it's less than nothing"
}

pub fn parse_written(word: [u8]) -> Written {
  digits = word.strip_suffix("mm") else return :imperial(parse(word))
  :metric(Millimeters.of(parse_figure(digits)) else fail Problem.too_many_millimeters)
}

// Reads feet-inches-eighths only.
pub fn parse(word: [u8]) -> Measure {
  shade: Shade = if word.last() == '+' {
    :over
  } else if word.last() == '-' {
    :under
  } else {
    :exact
  }

  figures = if shade is :exact { word } else { word[..word.size - 1] }
  (feet_digits, some(rest)) = figures.cut('-') else fail Problem.malformed
  (inch_digits, some(eighth_digits)) = rest.cut('-') else fail Problem.malformed

  feet = Feet.of(parse_figure(feet_digits)) else fail Problem.too_many_feet
  inches = Inches.of(parse_figure(inch_digits)) else fail Problem.too_many_inches
  eighths = Eighths.of(parse_figure(eighth_digits)) else fail Problem.too_many_eighths
  if feet == 0 and inches == 0 and eighths == 0 and shade is :under { fail Problem.below_zero }
  Measure { feet, inches, eighths, shade }
}

fn parse_figure(digits: [u8]) -> Int { digits.parse_digits(10) else fail Problem.malformed }

pub Measure is Shown {
  fn text(self) -> Text { "{@feet}-{@inches}-{@eighths}{@shade.mark}" }
}

pub Written is Shown {
  fn text(self) -> Text {
    match self {
      :imperial(measure) => measure.text()
      :metric(millimeters) => "{millimeters}mm"
    }
  }
}

pub Measure is FromText {
  misfit = "must be feet-inches-eighths, as in 2-10-5, or whole millimeters, as in 880mm"

  fn read(text: Str) -> Measure? {
    parse_written(text).measure() catch _ { return none }
  }
}

pub proof fn prints_and_reads_back(length: Written) {
  claim parse_written(length.text()) == length

  match length {
    :imperial(measure) => imperial_reads_back(measure)
    :metric(millimeters) => metric_reads_back(millimeters)
  }
}

proof fn imperial_reads_back(measure: Measure) {
  claim not measure.text().bytes.ends_with("mm")
  claim parse(measure.text()) == measure
}

proof fn metric_reads_back(millimeters: Millimeters) {
  claim parse_written("{millimeters}mm") == :metric(millimeters)
}

pub fn Written.measure(self) -> Measure {
  match self {
    :imperial(measure) => measure
    :metric(millimeters) => from_millimeters(millimeters)
  }
}

fn from_millimeters(millimeters: Millimeters) -> Measure {
  // In 160ths of a millimeter, a sixteenth of an inch is 254. The result is under half of that out.
  claim (254 * result.sixteenths() - 160 * millimeters).abs() < 127
  claim result.shade is not :under
  claim never panics

  sixteenths = (160 * millimeters + 127) / 254
  below = from_eighths(sixteenths / 2) else panic("304,799 mm rounds to under 1,000 feet")
  Measure { ..below, shade: if sixteenths % 2 == 0 { :exact } else { :over } }
}

pub fn Measure.sixteenths(self) -> Int {
  ((@feet * 12 + @inches) * 8 + @eighths) * 2 + @shade.sixteenths
}

// This is exact, since a float holds any whole number of sixteenths.
pub fn Measure.in_inches(self) -> F64 { F64(@sixteenths()) / 16.0 }

// How far rounding to eighths can seem to put a measured point out of line with its neighbor, in
// inches.
pub const rounding = 0.25

const most_eighths = 1000 * 96 - 1

// Returns none for a length that can't be written: one below zero, or of 1,000 feet or more.
pub fn from_eighths(count: Int) -> Measure? {
  claim (result is not none) == (0 <= count < 96_000)
  claim if result is some(measure) { measure.sixteenths() == 2 * count }

  if not 0 <= count <= most_eighths { return none }
  Measure { feet: count / 96, inches: count / 8 % 12, eighths: count % 8 }
}

// Rounds a length to the nearest eighth of an inch.
pub fn nearest(inches: F64) -> Measure? { from_eighths(try (inches * 8.0).round().to_int()) }

// Writes a length to the nearest eighth, even one that's too long for a table, as twice a
// half-breadth can be. A sixteenth goes up, whichever side of it the battens' arithmetic has
// fallen.
pub fn spell_nearest(inches: F64) -> Text {
  count = (inches.round_to(4) * 8.0).round().to_int() else panic("a boat's lengths are finite")
  "{count / 96}-{count / 8 % 12}-{count % 8}"
}
