// A table of offsets: a column for each station, and a row for each line that runs along the hull.
import unicode
import ./measure { Measure, Written }

// The parts of a table. `ends` says how far along the boat each line begins and finishes.
pub table Block | heading: Str    | noun: Str {
  heights       | "heights"       | "height"
  half_breadths | "half-breadths" | "half-breadth"
  diagonals     | "diagonals"     | "distance"
  ends          | "ends"          | "end"
}

// An edge is where the planking stops or turns a corner, such as the sheer, a chine or the rabbet.
// A diagonal starts on the centerline at `height`, and meets the base line `reach` out from there.
pub type Line =
  | edge(name: Text)
  | waterline(height: Measure)
  | buttock(half_breadth: Measure)
  | diagonal(height: Measure, reach: Measure)

pub Line is Shown {
  fn text(self) -> Text {
    match self {
      :edge(name) => name
      :waterline(height) => "waterline {height}"
      :buttock(half_breadth) => "buttock {half_breadth}"
      :diagonal(height, reach) => "diagonal {height} {reach}"
    }
  }
}

// A length in the table, which may be a station's position. `start` and `end` are the bytes of the
// file that it was read from.
pub type Entry {
  pub readonly measure: Measure,
  pub readonly written: Written,
  pub readonly start: Size,
  pub readonly end: Size,
}
  claim @measure == @written.measure()

pub fn Entry.new(written: Written, start: Size, end: Size) -> Entry {
  Entry { measure: written.measure(), written, start, end }
}

// Gives the entry another value, written in feet-inches-eighths, and returns the one that it had.
pub fn Entry.set(edit self, value: Measure) -> Measure {
  before = @measure
  self = Entry(:imperial(value), @start, @end)
  before
}

pub fn Entry.sixteenths(self) -> Int { @measure.sixteenths() }

pub fn Entry.in_inches(self) -> F64 { @measure.in_inches() }

// A row has a cell for every station, which is none where the line doesn't reach that station.
// `label` is how this row writes its line, which another row may write in other units.
pub data Row { block: Block, line: Line, label: Text, cells: List<Entry?> }

pub data Station { name: Text, position: Entry }

pub data Table { boat: Text, stations: List<Station>, rows: List<Row> }

// Where an entry is in a table.
pub data Address { row: Size, station: Size }

// Where any length that can be a suspect is.
pub type Site = position(station: Size) | entry(Address)

pub fn Table.entry(self, site: Site) -> Entry {
  match site {
    :position(station) => @stations[station].position
    :entry(at) => @rows[at.row].cells[at.station] else panic("a site is never a blank")
  }
}

pub fn Table.find_row(self, block: Block, line: Line) -> Size? {
  @rows.find_where(row => row.block == block and row.line == line)
}

// Names a line as its row of offsets does, so that the builder can find it.
pub fn Table.label(self, line: Line) -> Text {
  row = @rows.first_where(listed => listed.block is not :ends and listed.line == line)
    else panic("the line is one of the table's")
  row.label
}

// Returns none if there's no such row, or its cell is blank.
pub fn Table.inches(self, block: Block, line: Line, station: Size) -> F64? {
  entry = try @rows[try @find_row(block, line)].cells[station]
  entry.in_inches()
}

pub fn Table.is_end(self, station: Int) -> Bool { station == 0 or station == @stations.size - 1 }

// Returns the table with just some of its stations. They have to include the first and the last.
pub fn Table.with_stations(self, kept: [Size]) -> Table {
  Table {
    boat: @boat,
    stations: kept.map(station => @stations[station]),
    rows: @rows.map(row => Row { ..row, cells: kept.map(station => row.cells[station]) }),
  }
}

// Names a site, as in "half-breadth of sheer at station 4".
pub fn Table.place(self, site: Site) -> Text {
  match site {
    :position(station) => "position of station {@stations[station].name}"
    :entry(at) => {
      row = @rows[at.row]
      "{row.block.noun} of {row.label} at station {@stations[at.station].name}"
    }
  }
}

// Heads a drawing with the boat's name, if it has one.
pub fn Table.title(self, subject: Str) -> Text {
  if @boat.is_empty() { subject } else { "{@boat}: {subject}" }
}

// Lays the table out in columns, in the form that it's read in.
pub fn Table.reprint(self) -> Text {
  var names: List<Text> = ["station"], positions: List<Text> = ["position"]
  for station in @stations {
    names.push(station.name)
    positions.push("{station.position.written}")
  }

  var grid: List<List<Text>> = [names, positions], block: Block? = none
  for row in @rows {
    if block != row.block { grid.append([[], [row.block.heading]]) }
    block = row.block

    var cells: List<Text> = [row.label]
    for station, cell in row.cells {
      is_written = row.block is not :ends or @is_end(station)
      cells.push(
        if cell is some(entry) { "{entry.written}" } else if is_written { "-" } else { "" }
      )
    }

    grid.push(cells)
  }

  title = if @boat.is_empty() { "" } else { unicode.format_table([["boat {@boat}"], []], []) }
  title + unicode.format_table(
    grid,
    [unicode.Align.left] + List.filled(@stations.size, unicode.Align.right),
  )
}
