#!/bin/sh
# Tries the built program, $PROGRAM, with its C half. It runs in an empty folder.
set -eu

# Runs the program, saves what it prints in the file out, and checks its exit code.
expect_exit() {
  expected=$1
  shift
  code=0
  "$PROGRAM" "$@" > out || code=$?
  [ "$code" = "$expected" ] || { echo "$*: expected exit code $expected, but got $code"; exit 1; }
}

expect_exit 0 list
recipes=$(awk 'NR > 1 { print $1 }' out)
[ -n "$recipes" ]

# Each limit that's printed overflows a step of the C code, and the count before it doesn't.
expect_exit 0 limits
mv out limits
for recipe in $recipes; do
  expect_exit 0 explain "$recipe"
  limit=$(sed -n 's/^The limit is \([0-9,]*\), .*/\1/p' out)
  grep -q "^$recipe .* ${limit:-never} " limits
  [ -n "$limit" ] || continue
  limit=$(echo "$limit" | tr -d ,)
  expect_exit 1 compare "$recipe" $((limit - 1)) "$limit"
  [ "$(grep -n overflows out | cut -d: -f1)" = 3 ]
done

expect_exit 1 convert water_ml 18446744073709551615
[ "$(cat out)" = 'overflow: 40992764608243448033 needs 66 bits' ]

# A million counts, across the old limit. They're small enough for awk's arithmetic to be exact.
awk 'BEGIN { for (n = 4000000; n < 5000000; n++) printf "%d\n", n }' > counts
awk '{ printf "%d\n", int(($1 * 1000 + 16384) / 32768) }' counts > expected
expect_exit 0 convert rtc_ms --round half-up < counts
cmp expected out

# Output that can't be written is never taken for success, or for an overflow.
if [ -c /dev/full ]; then
  for command in list limits 'check 1d' 'explain rtc_ms' 'compare rain_ml 139' 'convert tick_ms 1 --bits 1'; do
    code=0
    "$PROGRAM" $command > /dev/full 2> errors || code=$?
    [ "$code" = 2 ] || { echo "$command on a full disk: expected exit code 2, but got $code"; exit 1; }
  done
fi

# The largest recipe: 32 steps of the largest operand, on the widest and slowest counter.
most=18446744073709551615
repeat() { awk -v times="$1" -v text="$2" 'BEGIN { while (times--) printf "%s ", text }'; }
echo "most; test; ms; 64; 1/$most; $(repeat 16 "/$most (u64)") $(repeat 16 "*$most (u64)")" > team.txt
expect_exit 0 convert most $most --recipes team.txt
[ "$(cat out)" = $most ]
expect_exit 0 explain most --recipes team.txt

# The time that's printed for its rollover is accepted, and the next year is too long.
life=$(sed -n 's/^Its 64-bit counter rolls over after \(.*\)\.$/\1/p' out)
expect_exit 0 check "$life" --recipes team.txt
expect_exit 1 check 10782897524556318079526995693093y --recipes team.txt
[ "$(cat out)" = "most: fails after $life, when the counter rolls over" ]

# A long file, through a pipe. Every second recipe doubles its count, and so overflows too soon.
awk 'BEGIN { for (n = 1; n <= 10000; n++) printf "r%d; test; ms; 32; 1000; *%d (u32)\r\n", n, 2 - n % 2 }' |
  expect_exit 1 check 30d --recipes /dev/stdin
[ "$(grep -c ': ok$' out)" = 5000 ]
[ "$(tail -n 1 out)" = 'r10000: fails after 24d 20h, when step 1 overflows at 2,147,483,648' ]

# A million readings of a 24-bit counter, a second apart, which roll over about every fifth time.
awk 'BEGIN { for (n = 0; n < 1000000; n++) printf "%d\n", (16000000 + n * 3579545) % 16777216 }' > log
awk '{ printf "%.0f\n", (NR - 1) * 1000000 }' log > expected
expect_exit 0 convert acpi_us --elapsed < log
cmp expected out

# The largest gain of the widest counter, a million times: each reading is one below the last.
echo "turns; test; turns; 64; 1; /$most (u64)" > team.txt
awk 'BEGIN { for (n = 1000000; n >= 0; n--) printf "%d\n", n }' > log
awk '{ printf "%d\n", NR - 1 }' log > expected
expect_exit 0 convert turns --elapsed --recipes team.txt < log
cmp expected out
