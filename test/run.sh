#!/bin/sh
# Runs the built program, $PROGRAM, on the example, and then carries its plan on for three months.
# It ends with the examples that have overnight checks and pins. Each prints what README.md shows.
set -eu

top=$(dirname "$0")/..
cp -R "$top/example" fleet

expect_line() {
  grep -qE -- "$1" plan || { echo "expected '$1' in: $(cat plan)"; exit 1; }
}

# The lines that README.md shows in the section with this title are all in the plan.
expect_shown() {
  sed -n "/^## $1/,/^## /s/^    //p" "$top/README.md" |
    grep -v -e 'tmp/' -e '^stet ' -e '^\.\.\.$' -e '^[^ ]*,' > shown
  test -s shown
  if grep -vxFf plan shown; then echo "those lines of README.md aren't in: $(cat plan)"; exit 1; fi
}

"$PROGRAM" fleet 2027-02 > plan
expect_shown 'A first plan'
expect_shown Carrying
expect_line '^Plan for 2027-02: 264 of 264 duties covered, .* visits, 0 km run empty$'
expect_line '^light .* [0-7]\.[0-9]%$'
expect_line '^bogie .* [01]\.[0-9]%$'

"$PROGRAM" fleet 2027-02 > again
cmp plan again

# A plan that can't be written isn't passed off as done.
if [ -w /dev/full ]; then
  code=0
  "$PROGRAM" fleet 2027-02 --effort 0 > /dev/full 2> complaint || code=$?
  test $code = 3
  grep -q '^trainsets: the output is incomplete' complaint
fi

# Each month starts from the last one's closing table. Exit code 0 means that all is covered.
for month in 2027-03 2027-04 2027-05; do
  sh "$top/test/carry.sh" plan fleet
  "$PROGRAM" fleet "$month" > plan || { head -20 plan; exit 1; }
done

"$PROGRAM" "$top/example-overnight" 2027-02 > plan
expect_shown Overnight

cp -R "$top/example" pinned
sed -n '/^## Pinning/,/^## /s/^    //p' "$top/README.md" | grep '^[^ ]*,' > pinned/pins.csv
"$PROGRAM" pinned 2027-02 > plan
expect_shown Pinning
