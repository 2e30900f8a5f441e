#!/bin/sh
# README.md's times are for an optimized build, which a .stet script wouldn't get.
set -eu

mkdir -p tmp
stet build bench/pauses.stet -o tmp/pauses
tmp/pauses
