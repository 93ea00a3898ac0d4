import vectors { vec3 }
import ./svg_reader { attribute, curves, number }

fn sheet(title: Str, scale: Int) -> Text {
  stroke = Stroke { name: title, pen: :outline, points: [vec2(0.0, 0.0), vec2(24.0, 6.1254)] }
  picture = Picture { name: "side", strokes: [stroke] }
  Sheet { title, caption: "", scale, letter_height: 0.1, insets: [Inset { picture }] }.svg()
}

test "points are in inches of the boat, whatever the scale" {
  expect curves(sheet("keel", each(1, 12)))[0].points
    == [vec3(0.0, 0.0, 0.0), vec3(24.0, 6.125, 0.0)]
}

test "the paper's size gives the scale, and the drawing is all on it" {
  scale = each(1, 12)
  svg = sheet("keel", scale)
  [left, top, width, height] =
    attribute(svg, "viewBox").words().map(number) else panic("it has four")
  expect attribute(svg, "width") == "{width / F64(scale)}in"
  expect attribute(svg, "height") == "{height / F64(scale)}in"
  expect left < 0.0 and left + width > 24.0 and top < -6.125 and top + height > 0.0
}

test "a name can't break the file" {
  svg = sheet("<b>Salt & \u{1}", 1)
  expect svg.contains("<title>&lt;b&gt;Salt &amp; \u{fffd}</title>") and not svg.contains("<b>")
}
