#!/bin/sh
# Adds recipes to a copy of the C tables and builds again, as README.md says to. The other tests can't
# show the glue any table but the one that ships. It runs in an empty folder.
set -eu
project=$(dirname "$0")/..
cp -R "$project/package.stet" "$project/src" "$project/legacy" .

# Puts the rows that are on standard input at the top of the recipe table, and builds ./rescale.
build_with_rows() {
  cat > rows
  sed '/^const struct conv_recipe conv_recipes/r rows' "$project/legacy/convert.c" > legacy/convert.c
  stet build --dev -o rescale > build_log 2>&1
}

# Prints a row for a recipe with one step.
row() {
  name=$1 counter_bits=$2 rate=$3 step=$4
  echo "{\"$name\", \"added\", \"ms\", $counter_bits, $rate, (const struct conv_step[]){$step}, 1},"
}

stop() { echo "$1"; exit 1; }

# 32 isn't CONV_U32, so the old module keeps all 64 bits, and no 32-bit count overflows.
row bare_width 32 '100, 1' '{CONV_MUL, 10, 32}' | build_with_rows || stop "$(cat build_log)"
./rescale explain bare_width > out
grep -q '^No count overflows' out || stop "a limit that the old module doesn't have: $(cat out)"
