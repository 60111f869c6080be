#!/bin/sh
# The times that users are promised are a built program's, so these cases are built as one is.
set -eu

stet build bench/hard_roots.stet -o tmp/hard_roots
tmp/hard_roots
