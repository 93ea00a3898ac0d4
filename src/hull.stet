// The outside of one half of the hull, as a single surface. Every view and every mold is cut from
// it, which is why they agree.
//
// It's set up as a builder would set up a boat. Each station gets a batten for each panel, and then
// ribbands are sprung fore and aft over the stations, each at a fixed fraction of a panel's girth.
import vectors { vec3 }
import ./batten { Batten, Pin, Point }
import ./close_columns { Jog }
import ./closeness { Bay }
import ./offsets { Line, Table }
import ./section { Tangle }

pub data Edge { line: Line, ribband: Size }

// `ribbands` run from the keel to the sheer. Each has the same number of points, in order of x.
// A hull with a `flaw` can be drawn, to show what's wrong, but it isn't the shape of a boat.
pub type Hull {
  pub readonly ribbands: List<List<Point>>,
  pub readonly edges: List<Edge>,
  pub readonly flaw: Flaw?,
  bays: List<Bay>,
  steps_per_bay: Size,
}

// A reason why a table gets no molds.
pub type Flaw = tangle(Tangle) | jog(Jog)

pub Flaw is Shown {
  fn text(self) -> Text {
    match self {
      :tangle(tangle) => tangle.text()
      :jog(jog) => jog.text()
    }
  }
}

pub fn first_flaw(offsets: Table) -> Flaw? {
  edge_lines = section.edges(offsets)
  if section.first_tangle(offsets, edge_lines) is some(tangle) { return :tangle(tangle) }
  :jog(try close_columns.first_jog(offsets, edge_lines))
}

// The curve of a raked end reaches the next station, so that the hull would fold back on itself.
pub data Folded { end: Text, neighbor: Text }

pub Folded is Shown {
  fn text(self) -> Text {
    "the curve through the ends at station {@end} runs into station {@neighbor}"
  }
}

pub fn Hull.new(offsets: Table) -> Hull {
  edge_lines = section.edges(offsets)
  sections =
    List.filled_by(offsets.stations.size, station => section.battens(offsets, edge_lines, station))
  steps_per_bay = max(8, 256.ceil_div(offsets.stations.size - 1))
  bays = close_columns.bays_of(offsets, edge_lines)

  keel =
    spring_ribband(offsets, bays, sections.map(battens => battens[0].part_way(0.0)), steps_per_bay)
  var ribbands: List<List<Point>> = [keel]
  var edges: List<Edge> = [Edge { line: edge_lines[0], ribband: 0 }]
  for panel in 0..edge_lines.size - 1 {
    battens = sections.map(station => station[panel])
    for fraction in ribband_fractions(battens) {
      ribbands.push(
        spring_ribband(
          offsets,
          bays,
          battens.map(each_batten => each_batten.part_way(fraction)),
          steps_per_bay,
        )
      )
    }

    edges.push(Edge { line: edge_lines[panel + 1], ribband: ribbands.size - 1 })
  }

  Hull { ribbands, edges, flaw: first_flaw(offsets), bays, steps_per_bay }
}

// The most, in inches, that a section may bulge between two ribbands.
const flatness = 0.004

// Spaces a panel's ribbands, closest where the hull turns most, and with one at each knuckle of the
// stem and the transom. It leaves out the lower edge.
fn ribband_fractions(battens: [Batten]) -> List<F64> {
  var fractions = List<F64>(), done = 0.0
  while done < 1.0 {
    var step = 1.0 / 32.0
    while step > 1e-5
        and battens.any(each_batten => bulges(each_batten, done, min(done + step, 1.0))) {
      step /= 2.0
    }

    done = min(done + step, 1.0)
    fractions.push(done)
  }

  for each_batten in battens { fractions.extend(each_batten.knuckles) }
  fractions.sorted_by(fraction => fraction)
}

fn bulges(curve: Batten, from: F64, to: F64) -> Bool {
  (start, end) = (curve.part_way(from), curve.part_way(to))
  [0.25, 0.5, 0.75].any(
    share => (curve.part_way(from + (to - from) * share) - start.mix(end, share)).length()
      > flatness
  )
}

// `crossings` has the ribband's point on each station.
fn spring_ribband(
  offsets: Table,
  bays: [Bay],
  crossings: [Point],
  steps_per_bay: Size,
) -> List<Point> {
  for bay in 0..crossings.size - 1 {
    if crossings[bay + 1].x - crossings[bay].x < 0.01 {
      (end, neighbor) = if bay == 0 { (0, 1) } else { (bay + 1, bay) }
      fail Folded { end: offsets.stations[end].name, neighbor: offsets.stations[neighbor].name }
    }
  }

  // It may pass between the points of close columns, and is then eased over to meet each of them.
  ribband = Batten(pins_at(crossings, bays))
  var points: List<Point> = [crossings[0]]
  for bay in 0..crossings.size - 1 {
    start = crossings[bay] - ribband.between(bay, 0.0)
    end = crossings[bay + 1] - ribband.between(bay, 1.0)
    for step in 1..steps_per_bay {
      share = F64(step) / F64(steps_per_bay)

      // Each end's shift fades as a square, so that it has died away with no kink at the far end.
      eased = start.scale((1.0 - share).powi(2)) + end.scale(share.powi(2))
      points.push(ribband.between(bay, share) + eased)
    }

    points.push(crossings[bay + 1])
  }

  // Where a batten swings across the centerline it meets the other side, and the hull has no width.
  points.map(point => vec3(point.x, max(point.y, 0.0), point.z))
}

// The pins of two close inner columns give like a fifth of a bay of ribband. That's stiff enough to
// hold the ribband between them, but with so little leverage they can hardly turn it.
const inner_stiffening = 5.0

// The pin of a close end gives like up to three bays of ribband, so it hardly holds it at all.
const end_softening = 3.0

// Only the pins of close columns have any give.
fn pins_at(crossings: [Point], bays: [Bay]) -> List<Pin> {
  var pins = crossings.map(point => Pin { along: point.x, point })
  for bay in 0..bays.size {
    :close(usual) = bays[bay] else continue
    if bay == 0 or bay == bays.size - 1 {
      // A ribband that starts a little way up a raked end goes more around the section than along
      // the boat, so it's no guide either. The end holds it more firmly as the rake opens the gap,
      // and exactly once that's a whole bay.
      shortfall = max(usual - (crossings[bay + 1].x - crossings[bay].x), 0.0)
      pins[if bay == 0 { 0 } else { bay + 1 }].give = batten.give_over(end_softening * shortfall)
    } else {
      give = batten.give_over(usual / inner_stiffening)
      for edit pin in pins[bay..bay + 2] { pin.give = max(pin.give, give) }
    }
  }

  pins
}

// Returns a station's section, from the keel to the sheer.
pub fn Hull.station(self, station: Size) -> List<Point> {
  @ribbands.map(ribband => ribband[station * @steps_per_bay])
}

// A point of a section, and the direction in which the planking runs fore and aft there.
pub data Crossing { point: Point, run: Point }

// Cuts straight across the hull, and returns the section from the bottom up. It's empty beyond the
// ends. Through a raked end, it stops where the planking does. Where an end is hollow, so that the
// cut leaves the hull and comes back, it follows that end's outline.
pub fn Hull.cut_across(self, position: F64) -> List<Crossing> {
  bottom = @ribbands.find_where(ribband => reaches(ribband, position)) else return []
  top = @ribbands.find_last_where(ribband => reaches(ribband, position)) else panic("one reaches")

  var crossings = List<Crossing>()
  if bottom > 0 {
    crossings.push(@cross_end(@ribbands[bottom], @ribbands[bottom - 1], position))
  }

  for ribband in @ribbands[bottom..top + 1] { crossings.push(@cross_ribband(ribband, position)) }
  if @ribbands.get(top + 1) is some(short) {
    crossings.push(@cross_end(@ribbands[top], short, position))
  }

  crossings
}

// The battens' arithmetic can leave a ribband this far short of the end that it was given.
const hair = 1e-9

fn reaches(ribband: [Point], position: F64) -> Bool {
  ribband[0].x - hair <= position <= ribband[ribband.size - 1].x + hair
}

fn cross(from: Point, to: Point, position: F64) -> Point {
  from.mix(to, (position - from.x) / (to.x - from.x))
}

// The step of a ribband that crosses a position, or else its first or last.
fn step_at(ribband: [Point], position: F64) -> Size {
  ribband[1..ribband.size - 1].partition_point(point => point.x <= position)
}

// A plank won't follow the rounding between close columns, so its run there is taken over this
// many inches each way.
const bridge = 1.5

fn Hull.cross_ribband(self, ribband: [Point], position: F64) -> Crossing {
  step = step_at(ribband, position)
  within = position.clamp(ribband[0].x, ribband[ribband.size - 1].x)
  reach = if @bays[step / @steps_per_bay] is :ordinary { 0.0 } else { bridge }
  Crossing {
    point: cross(ribband[step], ribband[step + 1], within),
    run: ribband[step_at(ribband, position + reach) + 1]
      - ribband[step_at(ribband, position - reach)],
  }
}

// Finds where the cut meets the stem or the transom, between a ribband that reaches it and one that
// falls short.
fn Hull.cross_end(self, long: [Point], short: [Point], position: F64) -> Crossing {
  end = if position < short[0].x { 0 } else { short.size - 1 }
  Crossing {
    point: cross(long[end], short[end], position),
    run: @cross_ribband(long, position).run,
  }
}
