#!/bin/sh
# Times only mean something in an optimized build, which a test doesn't get.
set -e
stet build bench/lookups.stet -o tmp/lookups
tmp/lookups
