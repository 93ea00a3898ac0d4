// Finishes a mold for setting up, by carrying it to the strongback that it will stand on.
import vectors { vec2 }
import ./measure { Measure }
import ./mold { Mold }

// `strongback` is a height above the base line. The boat is built upside down on it.
pub data Finish { strongback: Measure? = none }

pub table Problem | message: Str {
  below_the_sheer | "the strongback is below the sheer"
}

pub fn Finish.apply(self, take mold: Mold) -> Mold {
  // Every mold ends at the strongback's own height, whatever its sheer.
  claim if succeeds and @strongback is some(height) {
    identical(result.top_corner().y, height.in_inches())
  }

  if @strongback is some(height) { carry_up(edit mold, height.in_inches()) }
  mold
}

// Lengths that should be equal can differ by this much, in inches, after the battens' arithmetic.
const rounding = 1e-6

fn carry_up(edit mold: Mold, height: F64) {
  if height < mold.sheer() - rounding { fail Problem.below_the_sheer }
  mold.inside.push(vec2(mold.top_corner().x, height))
}

// What the builder should measure on a mold that has been carried to the strongback.
pub fn measurements(mold: Mold) -> Text {
  top = mold.top_corner()
  width = measure.spell_nearest(2.0 * top.x)
  sheer = measure.spell_nearest(top.y - mold.sheer())
  keel = measure.spell_nearest(top.y - mold.keel())
  "width {width}, sheer {sheer}, keel {keel}"
}
