#!/bin/sh
# Releases a program with each of several other kinds of item. Run it from the project's top.
set -eu

test/releasing.sh 'F64(0.5)' 'F64(1.0)'
test/releasing.sh 'Set<Int>.of([1, 2])' 'Set<Int>.of([2])'
test/releasing.sh 'Map<Int, Text>.of_pairs([(1, "day")])' 'Map<Int, Text>()'
test/releasing.sh 'List<Text>.filled(1, "day")' 'List<Text>()'
