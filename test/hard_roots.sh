#!/bin/sh
# Runs the large cases of repeated and close roots, whose time limits are for optimized code. A
# .stet file in test/ would be run without optimizing, so they're kept elsewhere and built here.
set -eu

stet build tests/programs/hard_roots.stet -o tmp/hard_roots
tmp/hard_roots
