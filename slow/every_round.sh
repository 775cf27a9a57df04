#!/bin/sh
# Tries all 699,993 rounds that a player can be dealt, where `stet test` tries a sample. It takes
# a quarter of an hour or more on four cores. Run it after a change to the deal or to the marking.
#
# `stet test` runs every .tests file in the project, so these only get that name in a copy.
set -e
cd "$(dirname "$0")/.."
copy=$(mktemp -d)
trap 'rm -r "$copy"' EXIT
cp site/src/rules/* "$copy"
cp slow/every_round.tests.in "$copy/every_round.tests"
cd "$copy"
stet test --optimized every_round.tests "$@"
