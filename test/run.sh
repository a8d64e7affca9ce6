#!/bin/sh
# Tries the built program, $PROGRAM, with its C half. It runs in an empty folder.
set -eu

"$PROGRAM" list > out
grep -q '^rtc_ms ' out
