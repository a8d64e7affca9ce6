#!/bin/sh
# Adds recipes to a copy of the C tables and builds again, as README.md says to. The other tests can't
# show the glue any table but the one that ships. It runs in an empty folder.
set -eu
project=$(dirname "$0")/..
cp -R "$project/package.stet" "$project/src" "$project/legacy" .

# Puts the rows that are on standard input at the top of the recipe table, and builds ./rescale.
build_with_rows() {
  cat > rows
  sed '/^const struct conv_recipe conv_recipes/r rows' "$project/legacy/convert.c" > legacy/convert.c
  stet build --dev -o rescale > build_log 2>&1
}

# Prints a row for a recipe with one step.
row() {
  name=$1 counter_bits=$2 rate=$3 step=$4
  echo "{\"$name\", \"added\", \"ms\", $counter_bits, $rate, (const struct conv_step[]){$step}, 1},"
}

stop() { echo "$1"; exit 1; }

# 32 isn't CONV_U32, so the old module keeps all 64 bits, and no 32-bit count overflows.
row bare_width 32 '100, 1' '{CONV_MUL, 10, 32}' | build_with_rows || stop "$(cat build_log)"
./rescale explain bare_width > out
grep -q '^No count overflows' out || stop "a limit that the old module doesn't have: $(cat out)"

# Whatever a step holds, the old answers that are shown are those of the old module, built by itself.
# The operations and widths go past the ones that have names, and the operands fill every size.
number=0
for operation in CONV_MUL CONV_DIV 2; do
  for width in CONV_U8 CONV_U16 CONV_U32 CONV_U64 4 8 16 32 64; do
    for operand in 3 259 65539 4294967299u 18446744073709551613u; do
      number=$((number + 1))
      row "added_$number" 64 '1, 1' "{$operation, $operand, $width}"
    done
  done
done | build_with_rows || stop "$(cat build_log)"

${CC:-cc} -Ilegacy legacy/convert.c "$project/test/old_answers.c" -o old_answers
counts='1 1000 4294967297 18446744073709551615'
for recipe in $(cut -d'"' -f2 rows); do
  ./old_answers "$recipe" $counts > expected
  ./rescale compare "$recipe" $counts | awk 'NR > 1 { print $2 }' | tr -d , > out
  cmp -s expected out || stop "these aren't the old module's answers: $(grep "\"$recipe\"" rows)"
done

# The build has to fail, show the row, and print the word that's given as the reason.
expect_failed_build() {
  reason=$1
  shift
  if row slip "$@" | build_with_rows; then stop "a number that changes was accepted: $(cat rows)"; fi
  grep -qFf rows build_log || stop "the build didn't show the row: $(cat rows build_log)"
  grep -q "$reason" build_log || stop "the build failed for another reason: $(cat build_log)"
}

# No number may become another one unseen. This tries each way that README.md says is caught, in each
# place where a row has a number. The error for a lost fraction names a conversion, and the others vary.
for slip in 4.73 1e20 -1e3 -1 -4294967296 '2000000000+2000000000' '65536*65537' '4300000000*4300000000' \
  '1<<31' '5<<30' '1<<40' '1u<<32' 18446744073709551616 18446744073709551648u 0x10000000000000020; do
  case $slip in *.*) word=conversion ;; *) word=error ;; esac
  expect_failed_build $word "$slip" '100, 1' 'MUL(10, U32)'
  expect_failed_build $word 32 "$slip, 1" 'MUL(10, U32)'
  expect_failed_build $word 32 "100, $slip" 'MUL(10, U32)'
  expect_failed_build $word 32 '100, 1' "MUL($slip, U32)"
  expect_failed_build $word 32 '100, 1' "DIV($slip, U32)"
done

# These are README.md's own examples and others like them, each where someone might write it.
expect_failed_build conversion 31.5 '100, 1' 'MUL(10, U32)'
expect_failed_build conversion 32 '18.2, 1' 'MUL(55, U32)'
expect_failed_build conversion 32 '1, 2.5' 'MUL(10, U32)'
expect_failed_build conversion 32 '100, 1' 'DIV(14318180 / 12.0, U32)'
expect_failed_build error 4294967328 '100, 1' 'MUL(10, U32)'
expect_failed_build error 48 '4300*1000*1000, 1' 'MUL(10, U64)'
expect_failed_build error 32 '100, 1' 'MUL(1000000*1000000, U64)'
expect_failed_build error 32 '100, 1' 'MUL(18446744073709551626, U32)'
expect_failed_build error 32 '100, 1' 'MUL(-10, U32)'

# A whole number is fine however it's written.
row whole 32 '2.4e9, 1' 'MUL(1e9, U64)' | build_with_rows || stop "$(cat build_log)"
[ "$(./rescale convert whole 3)" = 3000000000 ]

# Numbers that are written as README.md says arrive whole: the answers are those from a recipe file.
{
  row fast 48 '4300000000, 1' 'MUL(1000000000000, U64)'
  row dose 32 '1000, 60' 'MUL(10, U32)'
  row most 64 '9223372036854775807, 9223372036854775808u' 'DIV(18446744073709551615u, U64)'
} | build_with_rows || stop "$(cat build_log)"
cat > team.txt << END
fast; added; ms; 48; 4300000000; *1000000000000 (u64)
dose; added; ms; 32; 1000/60; *10 (u32)
most; added; ms; 64; 9223372036854775807/9223372036854775808; /18446744073709551615 (u64)
END
for recipe in fast dose most; do
  ./rescale explain $recipe > out
  ./rescale explain $recipe --recipes team.txt > expected
  cmp -s expected out || stop "a number changed in the tables: $(diff expected out)"
done

# A recipe that means nothing stops the program before it prints anything.
expect_stopped() {
  row broken "$@" | build_with_rows || stop "$(cat build_log)"
  code=0
  ./rescale list > out 2> errors || code=$?
  [ "$code" = 101 ] && [ ! -s out ] || stop "expected exit code 101, but got $code: $(cat rows)"
}

expect_stopped 32 '100, 1' 'DIV(0, U32)'
expect_stopped 32 '0, 1' 'MUL(10, U32)'
expect_stopped 32 '100, 0' 'MUL(10, U32)'
expect_stopped 65 '100, 1' 'MUL(10, U32)'
