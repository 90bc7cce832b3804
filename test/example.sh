#!/bin/sh
# Runs README.md's example as it's written there, and looks for the summaries that it shows.
set -eu

# An indented block is output if the words before it end in "prints:" or "sees:", and otherwise
# commands.
awk '/^## / { in_example = $0 == "## Running it" } !in_example { next }
  /^[^ ]/ { file = /(prints|sees):$/ ? "shown." ++n : "commands" }
  /^    / { print substr($0, 5) > file }' "$(dirname "$0")/../README.md"
[ -s shown.2 ]

# The program is already built, so the example's `stet build` only has to put it in its place.
cat > example << 'END'
stet() { [ "$*" = build ] && mkdir tmp && ln -s "$PROGRAM" tmp/main; }
trap 'kill $SERVER 2> /dev/null || true; wait' EXIT
END
cat commands >> example
sh -e example > printed 2> log || { cat log >&2; exit 1; }

for shown in shown.*; do
  tr -s '\n' '|' < printed | grep -qF "$(tr '\n' '|' < "$shown")" ||
    { echo "The example should print:" && cat "$shown" && echo "It printed:" && cat printed; exit 1; } >&2
done

for name in 01-identity.pdf 02-right-to-drive.pdf 03-payslips.pdf rejected-4-payslip-form.pdf; do
  [ -s $name ] || { echo "The example should download $name" >&2; exit 1; }
done
