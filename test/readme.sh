#!/bin/sh
# Callers copy README.md's programs, so this runs them.
set -e

dir=tmp/readme
rm -rf $dir
mkdir -p $dir

# Each block of Stet goes in N.stet, counting from 1, and the text that follows it in N.txt.
awk -v dir=$dir '
  /^```stet$/ { n += 1; file = dir "/" n ".stet"; next }
  /^```text$/ { file = dir "/" n ".txt"; next }
  /^```/ { file = ""; next }
  file { sub("import shipping/parcels", "import parcels"); print > file }
' README.md

for program in $(grep -l '^fn main' $dir/*.stet); do
  stet run "$program" > $dir/printed
  diff "${program%.stet}.txt" $dir/printed
done

# Runs the first example on a card where Long is narrow, and repacking saves nothing.
promises_no_saving() {
  sed -e "s/^    surcharges: .*/    surcharges: [$1],/" -e "s/prices: \[.*\] }/prices: [$2] }/" \
    $dir/1.stet > $dir/advice.stet
  stet run $dir/advice.stet > $dir/advice.txt
  grep -q "Heron Ground: $3 cents" $dir/advice.txt
  if grep -i -E 'sav(e|ing)|cheaper' $dir/advice.txt; then
    echo "The first example promises a saving, and there's none." >&2
    exit 1
  fi
}

long='name: "Long", over: [:longest_side(1_200)], group: "Handling"'
wide='name: "Wide", over: [:middle_side(50)], group: "Handling"'
promises_no_saving "Surcharge { $long, cents: 900 }, Surcharge { $wide, cents: 900 }" "520, 600" 1688
promises_no_saving "Surcharge { $long, cents: 0, minimum_grams: 6_000 }" "520, 600, 400" 450
