#!/bin/sh
# Tests and .stet scripts are built without vector instructions, so they don't run the code that a
# built program uses for long products. This runs them again, built as such a program is.
set -eu

stet test --optimized
stet build test/million_digits.stet -o tmp/million_digits_optimized
tmp/million_digits_optimized
