#!/bin/sh
# Maintenance at full size, with the times and sizes that the owner asks for. This takes several
# minutes and 10 GB. Run it in an empty folder, with the built program's path in PROGRAM.
set -eu

tests=$(cd "$(dirname "$0")/../test" && pwd)

# The shape, the sites, how much smaller their files are, and the most seconds and bytes.
"$tests/crowds.py" whole 1000 1 20 800000000
"$tests/crowds.py" plugins 1000 1 20 210000000
"$tests/crowds.py" whole 2000 1 60 1800000000
"$tests/crowds.py" plugins 2000 1 60 420000000
SITES=4000 "$tests/deep_template.sh"
