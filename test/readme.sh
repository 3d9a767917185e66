#!/bin/sh
# README.md's examples run as they're shown. Its `sh` blocks have to print its `text` blocks.
set -eu

blocks() { sed -n "/^\`\`\`$1\$/,/^\`\`\`\$/p" "$(dirname "$0")/../README.md" | grep -v '^```'; }

mkdir bin
ln -s "$PROGRAM" bin/sitestore
blocks sh > examples
PATH="$PWD/bin:$PATH" sh -eu examples > printed
blocks text | diff - printed
