#!/bin/sh
# Tests the output and exit codes of the built program, $PROGRAM. It runs in an empty folder.
set -eu

# Runs a command, saves what it prints in the files out and err, and checks its exit code.
expect_exit() {
  expected_code=$1
  shift
  code=0
  "$@" > out 2> err || code=$?
  if [ "$code" != "$expected_code" ]; then
    echo "$*: expected exit code $expected_code, but got $code: $(cat err)"
    exit 1
  fi
}

expect_text() {
  grep -qF -- "$2" "$1" || { echo "expected '$2' in $1, but got: $(cat "$1")"; exit 1; }
}

examples=$(dirname "$0")/../examples
cp "$examples/heron.txt" "$examples/skiff.txt" .

# A reprint reads back as the same table.
expect_exit 0 "$PROGRAM" table heron.txt
expect_text out '2-2-2'
mv out reprint.txt
expect_exit 0 "$PROGRAM" table reprint.txt
diff reprint.txt out

# Accepting one of two suggestions changes one byte.
expect_exit 1 "$PROGRAM" check heron.txt
printf 'n\ny\n' > answers
expect_exit 0 "$PROGRAM" fix heron.txt --out half.txt < answers
sed 's/1-9-6   2-2-2/1-9-6   2-1-2/' heron.txt | diff - half.txt

# The table is safe under another name too.
ln -s heron.txt link.txt
expect_exit 2 "$PROGRAM" fix heron.txt --out link.txt < answers
mkdir linked
ln -s ../heron.txt linked/mold-7-0-0.svg
expect_exit 2 "$PROGRAM" molds heron.txt --plank 0-0-3 --out linked
ln heron.txt linked/mold-3-6-0-r2-c1.svg
expect_exit 2 "$PROGRAM" molds heron.txt --plank 0-0-3 --at 3-6-0 --paper a4 --out linked
expect_text err 'r2-c1.svg would overwrite the table'
ln heron.txt linked/top.svg
expect_exit 2 "$PROGRAM" draw heron.txt --out linked
expect_text err 'would overwrite the table'
diff heron.txt "$examples/heron.txt"

# A hull of nearly 1,000 feet, with 201 stations and 60 waterlines, goes through every command.
yacht() {
  awk -v long=11900 -v bays=200 -v waterlines=60 -v misprint="$1" -f "$(dirname "$0")/yacht.awk"
}

yacht 1 > yacht.txt
expect_exit 0 "$PROGRAM" table yacht.txt
expect_exit 1 "$PROGRAM" check yacht.txt
echo y > answers
expect_exit 0 "$PROGRAM" fix yacht.txt --out fair.txt < answers
expect_text out 'accepted 1 of 1 suggestion'
yacht 0 | diff - fair.txt
expect_exit 0 "$PROGRAM" check fair.txt

# Here it has a station out of place, and its sheer six inches too high at the stem.
sed '2s/ 495-10-0 / 496-10-0 /' fair.txt |
  awk '$1 == "sheer" && !done { $2 = "202-7-2"; done = 1 } 1' > moved.txt
expect_exit 1 "$PROGRAM" check moved.txt
expect_text out 'position of station 100 is 496-10-0, but the spacing suggests 495-10-0'
expect_text out '1 suspect entry, 1 bump'

expect_exit 0 "$PROGRAM" draw fair.txt --out plans
expect_exit 0 "$PROGRAM" molds fair.txt --plank 0-2-0 --out plans
[ "$(grep -l '</svg>' plans/*.svg | wc -l)" -eq $((4 + 199)) ]

# With a bulkhead a sixteenth aft of every inner station, it still lofts, and its misprint is found.
doubled() {
  awk 'NF > 200 { for (i = NF - 199; i < NF; i++) $i = $i " " $i (NR == 2 ? "+" : "") } 1' "$1"
}

doubled fair.txt > bulkheads.txt
expect_exit 0 "$PROGRAM" molds bulkheads.txt --plank 0-2-0 --at 500-0-0 --out bulkheads
[ ! -s err ]
doubled yacht.txt > bulkheads.txt
expect_exit 1 "$PROGRAM" check bulkheads.txt
expect_text out '1 suspect entry'

# In millimeters, it's reprinted as it's written, and gets the same suggestion, drawings and molds.
awk '{
  for (i = 2; i <= NF; i++)
    if (split($i, figures, "-") == 3)
      $i = sprintf("%.0fmm", (figures[1] * 12 + figures[2] + figures[3] / 8) * 25.4)
} 1' yacht.txt > metric.txt
expect_exit 0 "$PROGRAM" table metric.txt
awk 'NF { $1 = $1; print }' out | diff - metric.txt
expect_exit 0 "$PROGRAM" fix metric.txt --out mixed.txt < answers
expect_text out 'mm, but the batten suggests'
expect_exit 0 "$PROGRAM" draw mixed.txt --out metric
expect_exit 0 "$PROGRAM" molds mixed.txt --plank 51mm --out metric
for file in plans/*.svg; do cmp "$file" "metric/${file#plans/}"; done

# Its molds take a notch and the highest strongback, but they're far too big for pages.
expect_exit 0 "$PROGRAM" molds fair.txt --plank 0-2-0 --strongback 999-11-7 \
  --notch-width 2-0-0 --notch-depth 0-3-0 --out plans
[ "$(grep -c '^mold at' out)" -eq 199 ]
expect_exit 2 "$PROGRAM" molds fair.txt --plank 0-2-0 --paper a4 --out pages
expect_text err 'over 200 pages'
[ ! -e pages ]

# This mold takes just the most pages that are allowed.
expect_exit 0 "$PROGRAM" molds skiff.txt --plank 0-0-3 --at 2-0-0 --strongback 75-3-0 \
  --paper letter --out pages
[ "$(grep -l '</svg>' pages/*-r*-c*.svg | wc -l)" -eq 200 ]

expect_exit 2 "$PROGRAM" table missing
expect_text err 'no such file or folder'

expect_exit 0 "$PROGRAM" --help
expect_text out usage
