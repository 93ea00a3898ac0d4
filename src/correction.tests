import ./editing { with_entries }
import ./offsets { Address }
import ./reading
import ./samples

const row = "sheer  1-1-1  1-1-1  # 1-1-1\r\n"

fn entry_at(start: Size) -> Entry { Entry(measure.parse_written("1-1-1"), start, start + 5) }

test "changes one entry, and not others that are spelled the same" {
  expect apply(row, entry_at(14), measure.parse("1-10-1+")).utf8()
    == "sheer  1-1-1  1-10-1+  # 1-1-1\r\n"
}

test "each correction goes to its own entry, though the ones before it change their lengths" {
  text = samples.skiff()
  skiff = reading.read(text)
  accepted = [(1, "10-10-1"), (2, "0-0-1+"), (6, "1-1-1")].map(((station, value)) => Suspect {
    site: :entry(Address { row: 5, station }),
    printed: measure.parse("0-0-0"),
    suggested: measure.parse(value),
  })

  expect apply_all(text, skiff, accepted).utf8() == with_entries(text, [
    ("half-breadth of bottom at station 1", "10-10-1"),
    ("half-breadth of bottom at station 2", "0-0-1+"),
    ("half-breadth of bottom at station transom", "1-1-1"),
  ])
}
