# Prints the offsets of a fair yacht with long overhangs, given its length in inches (`long`) and
# its numbers of `bays` and `waterlines`. With `misprint` set, one entry amidships is a foot out.
function spell(inches, eighths) {
  eighths = int(inches * 8 + 0.5)
  return sprintf(" %d-%d-%d", eighths / 96, int(eighths / 8) % 12, eighths % 8)
}

function sheer(t) { return long * (0.17 + 0.08 * (t - 0.65) ^ 2) }
function rabbet(t) { return long * (0.2038 - 0.68 * t + 0.61 * t * t) }
function beam(t) { return long * (0.48 * t - 0.40 * t * t) }

BEGIN {
  for (i = 0; i <= bays; i++) {
    t = i / bays
    names = names " " i
    positions = positions spell(long * t)
    sheers = sheers spell(sheer(t))
    rabbets = rabbets spell(rabbet(t))
    beams = beams spell(beam(t))
    zeros = zeros spell(0)
  }

  print "station" names "\nposition" positions
  print "heights\nsheer" sheers "\nrabbet" rabbets
  print "half-breadths\nsheer" beams "\nrabbet" zeros
  for (w = 1; w <= waterlines; w++) {
    height = int(long * 0.17 * w / (waterlines + 1))
    row = "waterline" spell(height)
    for (i = 0; i <= bays; i++) {
      t = i / bays
      if (height <= rabbet(t)) { row = row " -"; continue }
      down = (sheer(t) - height) / (sheer(t) - rabbet(t))
      is_wrong = misprint && w == int(waterlines / 2) && i == int(bays / 2)
      row = row spell(beam(t) * (1 - down ^ 3) + 12 * is_wrong)
    }

    print row
  }
}
