#!/bin/sh
# Fails if the package's JavaScript keeps a guard (a run-time check) in any call. `stet prove` lets
# one stay if the claims rule it out, but a page or a script library under `must not panic` may then
# be refused.
set -e
listing=$(stet asm hugetrig.stet --lib js -v)
echo "$listing" | grep -q brightnessPath
if echo "$listing" | grep guard; then exit 1; fi
