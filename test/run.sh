#!/bin/sh
# Runs the built program, $PROGRAM, on the examples.
set -eu
examples=$(dirname "$0")/../examples

# Takes a script's name, the exit code that it should give, and a line that its report should have.
check() {
  code=0
  "$PROGRAM" "$examples/export.diagram" "$examples/$1.script" > out || code=$?
  if [ "$code" != "$2" ] || ! grep -qF -- "$3" out; then
    echo "$1: expected exit code $2 and '$3', but got $code and:"
    cat out
    exit 1
  fi
}

check plain 0 'RELEASED: r1.'
check eventful 0 'RELEASED: r3.'
check written_off 0 'night    opens a new folder for dg_approval'
check stuck 1 "the notice of dg_approval can't get here, as carrier is down"
