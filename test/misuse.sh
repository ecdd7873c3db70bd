#!/bin/sh
# Checks that the compiler refuses programs that would get around the package's checks.
set -e

mkdir -p tmp
program=tmp/misuse.stet
output=$(mktemp)
trap 'rm -f "$program" "$output"' EXIT

# Writes a program whose one function has the given body, with any import that it needs.
write_program() {
  cat > "$program" <<END
import liquid_handler { Deck, Position }
$2

pub fn script() {
  low = Position { x: 0, y: 0, z: 0 }
  high = Position { x: 400, y: 300, z: 120 }
  deck = Deck { min: low, max: high, safe_z: 80, tolerance: 0.1 }
  $1
}
END
}

# Takes the text to expect in the compiler's report, a body, and any import that it needs.
refused() {
  write_program "$2" "$3"
  if stet check "$program" > "$output" 2>&1 || ! grep -qF -- "$1" "$output"; then
    echo "This should have been refused with \"$1\": $2"
    cat "$output"
    exit 1
  fi
}

# The same program is fine when it keeps to the rules.
connect='var handler = liquid_handler.connect(deck)'
write_program "$connect; handler.move_to(low)"
stet check "$program"

# A copy of a run would go on from a position that's out of date.
refused "is a \`unique\` type" "$connect; var twin = copy handler; twin.move_to(low)"

# A script can't clear a stop, change the limits or the count, drop the layout, or reach the layers below.
refused private-field "$connect; handler.stop = none"
refused private-field "$connect; handler.deck = deck"
refused private-field "$connect; handler.steps_done = 1"
refused private-field "$connect; _ = handler.arm"
refused private-field "$connect; handler.worktable = none"
refused not-listed '_ = Arm.connect(deck, 1s)' 'import ../arm { Arm }'
refused not-listed '_ = Link.new(1s)' 'import ../link { Link }'

# A deck can't contradict itself, even by a micrometer.
refused 'min must not be beyond max' '_ = Deck { ..deck, min: Position { ..low, x: 400.001 } }'
refused 'min must not be beyond max' '_ = Deck { ..deck, min: Position { ..low, y: 300.001 } }'
refused 'must not be negative' '_ = Deck { ..deck, tolerance: -0.001 }'
refused 'must not be below the deck' '_ = Deck { ..deck, safe_z: -0.001 }'
refused 'must be able to reach' '_ = Deck { ..deck, safe_z: 119.901 }'
