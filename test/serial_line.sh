#!/bin/sh
# Runs the built demo over a pseudo-terminal, against the stand-in handler.
set -e

stand_in="$(dirname "$0")/../src/demo/stand_in.py"
work=$(mktemp -d)
trap 'rm -r "$work"' EXIT

# Takes the exit code to expect, and then the stand-in's options.
run_demo() {
  expected=$1
  shift
  code=0
  python3 "$stand_in" "$@" "$PROGRAM" > "$work/output" 2> "$work/report" || code=$?
  cat "$work/report"
  test "$code" = "$expected"
}

last_action() { grep '^handler:' "$work/output" | tail -n 1; }

# The lag is longer than one read waits, and each well is still filled.
run_demo 0 --lag 0.12
test "$(grep -c '^handler: dispense 50 at' "$work/output")" = 12
test "$(grep -c '^handler: travel to .* 80.1$' "$work/output")" = 13
test "$(last_action)" = 'handler: dispense 50 at 213.38 61.24 4.5'

run_demo 1 --drift 40
grep -qF 'the arm is 0.120 mm from its target (123.380, 61.240, 80.100) on X.' "$work/report"
test "$(last_action)" = 'handler: travel to 123.5 61.24 80.1'

run_demo 1 --drop 5
grep -qF 'aspirate 600.000 µL, because no acknowledgement came within 5s.' "$work/report"
test "$(last_action)" = 'handler: aspirate 600 at 20 40 3'

run_demo 1 --unplug 3
grep -qF 'move X and Y to (20.000, 40.000), because the serial line failed' "$work/report"

# The first dispense loses its last byte, and a new program connects straight afterward.
python3 "$stand_in" --cut 9 -- sh -c '! "$0" "$1" && "$0" "$1"' "$PROGRAM" > "$work/output" 2>&1
grep -qF 'dispense 50.000 µL, because no acknowledgement came within 5s.' "$work/output"
test "$(grep '^handler:' "$work/output" | sed -n 9p)" = 'handler: hello at 114.38 61.24 4.5'
test "$(grep -c '^handler: dispense 50 at' "$work/output")" = 12

# Takes a signal, the exit code for it, and the command, from 1, whose wait it interrupts.
interrupt() {
  run_demo "$2" --signal "$1" --drop "$3"
  grep -qF 'because the task was canceled. The command may have been carried out.' "$work/report"
  test "$(grep -c '^handler:' "$work/output")" = "$3"
  test "$(sed -n 's/^ended \(.*\) ms after the signal$/\1/p' "$work/output")" -lt 1000
}

# Each signal comes during the third dispense.
for signal in 'INT 130' 'TERM 143' 'HUP 129'; do
  interrupt $signal 17
  grep -qF 'demo: The run stopped while trying to dispense 50.000 µL, because' "$work/report"
done

# Under nohup, SIGHUP during the third dispense changes nothing.
run_demo 0 --lag 0.02 --signal HUP --signal-at 17 nohup
test "$(grep -c '^handler: dispense 50 at' "$work/output")" = 12
test "$(grep -c '^handler:' "$work/output")" = 53

# If the pipe that it prints to is closed then, the run is canceled, and it ends by SIGPIPE.
run_demo 141 --lag 0.12 --close 17
grep -qF 'because the task was canceled.' "$work/report"
test "$(grep -c '^handler: dispense 50 at' "$work/output")" = 3

# No part of the script is left out, from the hello to the last dispense. The signals take turns.
set -- 'INT 130' 'TERM 143' 'HUP 129'
for command in $(seq 53); do
  interrupt $1 "$command" > /dev/null
  set -- "$2" "$3" "$1"
done
test "$(last_action)" = 'handler: dispense 50 at 213.38 61.24 4.5'
