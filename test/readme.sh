#!/bin/sh
# Follows README.md from an empty folder to a transfer on the stand-in, and runs its sample tests.
set -e

readme=$PWD/README.md
work=$(mktemp -d)
trap 'rm -rf "$work"' EXIT

# Prints the code block that opens with this label. Takes which one, from 1, if there are several.
block() {
  awk -v fence="\`\`\`$1" -v wanted="${2:-1}" '
    /^```/ { is_inside = ($0 == fence && ++seen == wanted); next }
    is_inside
  ' "$readme"
}

# Other scripts write to tmp/ meanwhile, so that's left out.
mkdir "$work/liquid_handler"
cp -R ./*.stet ./*.fakes handler src "$work/liquid_handler"
cd "$work"

eval "$(block sh 1)"
block 'stet file=src/main.stet' > src/main.stet
eval "$(block sh 2)" > "$work/output"
last_line=$(tail -n 1 "$work/output")
test "$last_line" = 'handler: dispense 50 at 132.38 70.24 5.5'
grep -qxF "    $last_line" "$readme"

code=0
python3 ../liquid_handler/src/demo/stand_in.py --drift 60 tmp/main 2> "$work/report" || code=$?
test "$code" = 1
grep -qF 'The run stopped while trying to move X and Y to (132.380, 70.240)' "$work/report"

block 'stet file=src/main.tests' > src/main.tests
grep -q '^test ' src/main.tests
stet test
