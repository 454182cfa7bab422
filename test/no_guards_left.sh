#!/bin/sh
# Checks that `stet check` alone proves all of the package's guards, and that its loops end.
#
# The package's own `must not panic` asks less, since it accepts a guard that only `stet prove` can
# rule out. An importer's `must not panic` refuses any call that reaches one of those.
set -eu

report=$(stet check -v time_windows.stet 2>&1)
echo "$report"

# If any guards are left for `stet prove`, this line goes on to list them.
echo "$report" | grep -Eq '^Guards +[0-9]+ proved, 0 remain$'
if echo "$report" | grep -q may-not-terminate; then exit 1; fi
