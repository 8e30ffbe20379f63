#!/bin/sh
# Times only mean something in an optimized build, which a test doesn't get.
set -e
stet build bench/audits.stet -o tmp/audits
tmp/audits
