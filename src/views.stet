// The lines plan: the hull seen from the side, the top and the end. Each curve is cut from the hull
// just once, and the views only look at it from different directions.
import math { tau }
import vectors { vec2 }
import ./batten { Point }
import ./fairness { Findings }
import ./hull { Hull }
import ./offsets { Line, Site, Table }
import ./picture { Bounds, Inset, Label, Pen, Picture, Place, Sheet, Side, Stroke, mirrored }
import ./section { from_end }
import ./slicing

data Curve { line: Line, pieces: List<List<Point>> }

// The stations after `widest` go on the left of the end view, and those before it on the right.
type Plan {
  offsets: Table,
  curves: List<Curve>,
  sections: List<List<Point>>,
  widest: Size,
  height: F64,
  half_beam: F64,
}

fn Plan.new(offsets: Table, hull: Hull) -> Plan {
  var curves = List<Curve>()
  for row in offsets.rows {
    if row.block is not :ends and section.track(row.line) is some(track) {
      curves.push(Curve { line: row.line, pieces: slicing.slice(hull, track) })
    }
  }

  for edge in hull.edges {
    curves.push(Curve { line: edge.line, pieces: [hull.ribbands[edge.ribband]] })
  }

  sections = List.filled_by(offsets.stations.size, station => hull.station(station))
  sizes = sections.map(points => Bounds.around(points.map(from_end)).high)
  widest = sizes.find_max_by(size => size.x) else panic("a table has stations")
  Plan {
    offsets,
    curves,
    sections,
    widest,
    height: Bounds.around(sizes).high.y,
    half_beam: sizes[widest].x,
  }
}

fn from_side(point: Point) -> Place { vec2(point.x, point.z) }

fn from_top(point: Point) -> Place { vec2(point.x, point.y) }

table pen_for(line: Line) -> Pen {
  :edge(_)        => :outline
  :waterline(_)   => :waterline
  :buttock(_)     => :buttock
  :diagonal(_, _) => :diagonal
}

fn draw(edit view: Picture, curve: Curve, project: fn(Point) -> Place) {
  for piece in curve.pieces {
    view.strokes.push(Stroke {
      name: "{curve.line}",
      pen: pen_for(curve.line),
      points: piece.map(project),
    })
  }
}

fn Plan.draw_station(self, edit view: Picture, station: Size, project: fn(Point) -> Place) {
  name = "station {@offsets.stations[station].name}"
  var points = copy @sections[station], pen = Pen.station
  if @offsets.is_end(station) {
    // A stem or a transom is solid, so its outline goes on across the top to the centerline.
    points.push(Point { ..points[points.size - 1], y: 0.0 })
    pen = :outline
  }

  view.strokes.push(Stroke { name, pen, points: points.map(project) })
}

// Rules a line across the side or the top view, for the whole length of the boat.
fn Plan.rule(self, edit view: Picture, text: Str, pen: Pen, level: F64) {
  from = @offsets.stations[0].position.in_inches()
  to = @offsets.stations[@offsets.stations.size - 1].position.in_inches()
  view.add_guide(Label { text, pen, place: vec2(from, level), side: :left }, vec2(to, level))
}

// Adds what the side and top views share: the stem, the transom and a line for each station.
fn Plan.add_stations(self, edit view: Picture, project: fn(Point) -> Place) {
  for end in [0, @sections.size - 1] { @draw_station(edit view, end, project) }
  bounds = view.bounds()
  for station in @offsets.stations {
    x = station.position.in_inches()
    label = Label { text: station.name, pen: :station, place: vec2(x, bounds.low.y), side: :below }
    view.add_guide(label, vec2(x, bounds.high.y))
  }
}

fn Plan.side_view(self) -> Picture {
  var view = Picture { name: "side" }
  @rule(edit view, "base line", :station, 0.0)
  for curve in @curves {
    match curve.line {
      :edge(_) | :buttock(_) => draw(edit view, curve, from_side)
      :waterline(height) => @rule(edit view, "WL {height}", :waterline, height.in_inches())
      :diagonal(_, _) => {}
    }
  }

  @add_stations(edit view, from_side)
  view
}

// By custom the diagonals go below the centerline, each laid flat so that it shows its true shape.
fn Plan.top_view(self) -> Picture {
  var view = Picture { name: "top" }
  @rule(edit view, "centerline", :station, 0.0)
  for curve in @curves {
    match curve.line {
      :edge(_) | :waterline(_) => draw(edit view, curve, from_top)
      :buttock(out) => @rule(edit view, "B {out}", :buttock, out.in_inches())
      :diagonal(height, _) =>
        draw(edit view, curve, point => vec2(point.x, -point.y.hypot(point.z - height.in_inches())))
    }
  }

  @add_stations(edit view, from_top)
  view
}

// Moves a place to the half of the end view that its station is drawn in.
fn Plan.on_own_side(self, station: Size, place: Place) -> Place {
  if station <= @widest { place } else { mirrored(place) }
}

fn Plan.end_view(self) -> Picture {
  var view = Picture { name: "end" }
  @add_end_guides(edit view)
  for curve in @curves {
    if curve.line is not :edge(_) { continue }
    points = curve.pieces[0]
    turn = @widest * (points.size - 1) / (@sections.size - 1)
    draw(edit view, Curve { line: curve.line, pieces: [points[..turn + 1]] }, from_end)
    draw(
      edit view,
      Curve { line: curve.line, pieces: [points[turn..]] },
      point => mirrored(from_end(point)),
    )
  }

  for station, points in @sections {
    text = @offsets.stations[station].name
    top = from_end(points[points.size - 1])
    if station <= @widest { @draw_station(edit view, station, from_end) }
    if station >= @widest {
      @draw_station(edit view, station, point => mirrored(from_end(point)))
    }

    place = @on_own_side(station, top)
    side: Side = if station == @widest { :right } else { :above }  // Its neighbors crowd it.
    view.labels.push(Label { text, pen: :station, place, side })
  }

  view
}

fn Plan.add_end_guides(self, edit view: Picture) {
  edge = @half_beam * 1.05
  view.add_guide(
    Label { text: "base line", pen: :station, place: vec2(edge, 0.0), side: :right },
    vec2(-edge, 0.0),
  )
  view.add_guide(
    Label { text: "CL", pen: :station, place: vec2(0.0, 0.0), side: :below },
    vec2(0.0, @height),
  )
  for curve in @curves {
    match curve.line {
      :edge(_) => {}
      :waterline(height) => {
        place = vec2(edge, height.in_inches())
        view.add_guide(
          Label { text: "WL {height}", pen: :waterline, place, side: :right },
          mirrored(place),
        )
      }
      :buttock(out) => for x in [out.in_inches(), -out.in_inches()] {
        view.add_guide(
          Label { text: "{out}", pen: :buttock, place: vec2(x, 0.0), side: :below },
          vec2(x, @height),
        )
      }
      :diagonal(height, reach) => {
        top = vec2(0.0, height.in_inches())
        foot = top.mix(vec2(reach.in_inches(), 0.0), min(edge / reach.in_inches(), 1.0))
        view.strokes.push(Stroke {
          name: "{curve.line}",
          pen: :diagonal,
          points: [mirrored(foot), top, foot],
          is_guide: true,
        })
      }
    }
  }
}

// Returns the point of the hull where a line crosses a station.
fn Plan.locate(self, line: Line, station: Size) -> Point {
  places = section.places(@offsets, section.edges(@offsets), station)
  places.get(line) else panic("an entry has a place")
}

// Where a site is ringed in each view that shows it.
data Centers { side: Place? = none, top: Place? = none, end: Place? = none }

fn Plan.ring_centers(self, site: Site) -> Centers {
  match site {
    // A position has no point of its own, so its station's sheer is ringed.
    :position(station) => {
      sheer = section.edges(@offsets).last() else panic("a table has edges")
      point = @locate(sheer, station)
      end = @on_own_side(station, from_end(point))
      Centers { side: from_side(point), top: from_top(point), end }
    }

    // An entry is ringed on its section, and in the view that shows its own line's curve.
    :entry(at) => {
      row = @offsets.rows[at.row]
      point = @locate(row.line, at.station)
      end = @on_own_side(at.station, from_end(point))
      match row.block {
        :heights => Centers { side: from_side(point), end }
        :half_breadths => Centers { top: from_top(point), end }
        :diagonals => Centers { top: vec2(point.x, -@offsets.entry(site).in_inches()), end }
        :ends => Centers { side: from_side(point) }
      }
    }
  }
}

fn Plan.ring(self, name: Str, center: Place) -> Stroke {
  points = List.filled_by(25, step => {
    angle = tau * F64(step) / 24.0
    center + vec2(angle.cos(), angle.sin()).scale(@half_beam / 24.0)
  })

  Stroke { name: "suspect {name}", pen: :suspect, points }
}

// The most paper that a drawing takes, in inches each way, before its margins.
const paper_size = 16.0

// Letters a sheet, at the largest architect's scale that fits: 1:4, 1:6, 1:8, 1:12, 1:16 and so on.
fn sheet(offsets: Table, subject: Str, insets: [Inset]) -> Sheet {
  size = picture.extent(insets).size()
  var scale = 4
  while max(size.x, size.y) > paper_size * F64(scale) {
    scale = if scale % 3 == 0 { scale / 3 * 4 } else { scale / 2 * 3 }
  }

  has_rings = insets.any(inset => inset.picture.strokes.any(stroke => stroke.pen is :suspect))
  warning = if has_rings { " Red rings mark suspect entries." } else { "" }
  Sheet {
    title: offsets.title(subject),
    caption: "Scale 1:{scale}. Waterlines (WL) are blue, buttocks (B) green and diagonals brown.{warning}",
    scale,
    letter_height: 0.13,
    insets,
  }
}

// `all` has the side view in line with the other two, as a draftsman would set them out.
pub data Sheets { side: Sheet, top: Sheet, end: Sheet, all: Sheet }

pub fn sheets(offsets: Table, hull: Hull, found: Findings = Findings {}) -> Sheets {
  plan = Plan(offsets, hull)
  var side = plan.side_view(), top = plan.top_view(), end = plan.end_view()

  // A position's rings go last, on top of any others.
  for site in found.sites().sorted_by(each_site => each_site is :position(_)) {
    (name, centers) = (offsets.place(site), plan.ring_centers(site))
    if centers.side is some(center) { side.strokes.push(plan.ring(name, center)) }
    if centers.top is some(center) { top.strokes.push(plan.ring(name, center)) }
    if centers.end is some(center) { end.strokes.push(plan.ring(name, center)) }
  }

  side_bounds = side.bounds()
  gap = side_bounds.size().x / 16.0
  together = [
    Inset { picture: side },
    Inset { picture: top, shift: vec2(0.0, side_bounds.low.y - gap - top.bounds().high.y) },
    Inset { picture: end, shift: vec2(side_bounds.high.x + gap - end.bounds().low.x, 0.0) },
  ]

  Sheets {
    side: sheet(offsets, "side view", [Inset { picture: side }]),
    top: sheet(offsets, "top view", [Inset { picture: top }]),
    end: sheet(offsets, "end view", [Inset { picture: end }]),
    all: sheet(offsets, "lines", together),
  }
}
