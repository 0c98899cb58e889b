#!/bin/sh
# Tries the built program, $PROGRAM, on a real disk. It runs in an empty folder.
set -eu

"$PROGRAM" init office office chaska
"$PROGRAM" init school chaska office
test -d office/chaska
test -d school/office
