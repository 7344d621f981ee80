#!/bin/sh
# Tests the output and exit codes of the built program, $PROGRAM. It runs in an empty folder.
set -eu

# Runs a command, saves what it prints in the files out and err, and checks its exit code.
expect_exit() {
  expected_code=$1
  shift
  code=0
  "$@" > out 2> err || code=$?
  if [ "$code" != "$expected_code" ]; then
    echo "$*: expected exit code $expected_code, but got $code: $(cat err)"
    exit 1
  fi
}

expect_text() {
  grep -qF -- "$2" "$1" || { echo "expected '$2' in $1, but got: $(cat "$1")"; exit 1; }
}

printf '...#....\n..###...\n' > hill.txt
expect_exit 0 "$PROGRAM" draw hill.txt
diff hill.txt out

expect_exit 2 "$PROGRAM" draw missing
expect_text err 'no such file or folder'

expect_exit 0 "$PROGRAM" --help
expect_text out usage

# Writes a chart that repeats one row.
chart_of() { awk -v row="$1" -v count="$2" 'BEGIN { while (count-- > 0) print row }'; }

# Checks that the largest image holds the row $1 just $2 times, and leaves that chart in big.img.
fill_largest_image() {
  chart_of "$1" "$2" > fits.txt
  chart_of "$1" $(($2 + 1)) > over.txt
  rm -f big.img
  expect_exit 0 "$PROGRAM" new big.img --size 65535
  cp big.img empty.img

  expect_exit 1 "$PROGRAM" add big.img big over.txt
  expect_text err "won't fit"
  cmp big.img empty.img

  expect_exit 0 "$PROGRAM" add big.img big fits.txt
  expect_exit 0 "$PROGRAM" draw big.img big
  cmp fits.txt out
  expect_exit 0 "$PROGRAM" floats big.img big

  # A replacement has the old pattern's bytes, and no more.
  cp big.img full.img
  expect_exit 1 "$PROGRAM" add big.img big over.txt --replace
  expect_text err "won't fit"
  cmp big.img full.img

  tr a c < fits.txt > revised.txt
  expect_exit 0 "$PROGRAM" add big.img big revised.txt --replace
  expect_exit 0 "$PROGRAM" draw big.img big
  cmp revised.txt out
}

fill_largest_image a 65492
expect_exit 0 "$PROGRAM" list big.img
expect_text out '1 pattern, 0 of 65,535 bytes free'

chart_of ab 32768 > tall.txt
expect_exit 1 "$PROGRAM" add empty.img tall tall.txt
expect_text err 'its 65536 passes are more than any image can hold'

fill_largest_image "$(chart_of ab 100 | tr -d '\n')" 1235
expect_exit 0 "$PROGRAM" passes big.img big
expect_text out '1,235 rows, 2,470 passes, 1,235 yarn changes'

# Additions that run side by side are all kept.
expect_exit 0 "$PROGRAM" new shared.img
for number in 1 2 3 4 5 6 7 8; do
  "$PROGRAM" add shared.img "hill$number" hill.txt --max-float 7 &
done
wait
expect_exit 0 "$PROGRAM" list shared.img
expect_text out '8 patterns'

# The largest piece has 200 yarns in each of 2,000 rows, and 256 in all, as no pattern could.
letters() {
  for lead in "$@"; do
    for high in 0 1 2 3 4 5 6 7; do
      for low in 0 1 2 3 4 5 6 7; do printf "\\$lead\\2$high$low"; done
    done
  done
}
letters 304 305 306 307 > letters.txt
head -c 400 letters.txt > low.txt
tail -c 400 letters.txt > high.txt
{ echo 'needles 200'; chart_of 'low 1 at 200' 1000; chart_of 'high 1' 1000; } > rainbow.txt
expect_exit 0 "$PROGRAM" new rainbow.img --size 65535
for name in low high; do expect_exit 0 "$PROGRAM" add rainbow.img $name $name.txt; done
expect_exit 0 "$PROGRAM" piece rainbow.img rainbow rainbow.txt
expect_exit 0 "$PROGRAM" list rainbow.img
expect_text out 'rainbow    200  2,000    256  400,000  46,024'
expect_exit 0 "$PROGRAM" floats rainbow.img rainbow
expect_text out 'no floats'
"$PROGRAM" passes rainbow.img rainbow | tail -n 1 > out
expect_text out '2,000 rows, 400,000 passes'

# A refusal names every piece that uses the pattern, however many there are.
printf 'needles 200\nhill 2000\n' > front.txt
expect_exit 0 "$PROGRAM" new many.img --size 65535
expect_exit 0 "$PROGRAM" add many.img hill hill.txt
for number in $(seq 300); do
  expect_exit 0 "$PROGRAM" piece many.img "sweater_front$number" front.txt
done
expect_exit 1 "$PROGRAM" remove many.img hill
expect_text err "$(seq -s ', ' -f 'sweater_front%g' 300)"
expect_exit 0 "$PROGRAM" list many.img
expect_text out '1 pattern, 300 pieces, '

# So does a replacement that would break them, and one that suits them reaches the last.
printf '# = red\n#\n' > red.txt
printf '# = navy\n#\n' > navy.txt
printf 'needles 200\nhill 1999\nred 1\n' > back.txt
expect_exit 0 "$PROGRAM" add many.img red red.txt
for number in $(seq 300); do
  expect_exit 0 "$PROGRAM" piece many.img "sweater_back$number" back.txt
done
cp many.img before.img
expect_exit 1 "$PROGRAM" add many.img hill navy.txt --replace
expect_text err "$(seq -s ', ' -f "sweater_back%g ('#' is named both \"red\" and \"navy\")" 300)"
cmp many.img before.img
expect_exit 0 "$PROGRAM" add many.img hill red.txt --replace
expect_exit 0 "$PROGRAM" floats many.img sweater_back300
expect_text out 'no floats'

# One that gives them all long floats warns of each, in the directory's order.
expect_exit 0 "$PROGRAM" add many.img hill hill.txt --replace
{ echo hill; seq -f 'sweater_front%g' 300; seq -f 'sweater_back%g' 300; } > names
cut -d ' ' -f 3 err | diff names -
