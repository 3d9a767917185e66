#!/bin/sh
# Real processes seal, read and maintain one store at once, to try the system's own locks. No seal
# may be lost, and no read may fail or be wrong.
set -eu

. "$(dirname "$0")/helpers.sh"

seal_pages() {
  for n in $(seq 25); do
    mkdir -p "upload-$1-$n/$1"
    echo "$1 $n" > "upload-$1-$n/$1/$n.html"
    store seal shop "upload-$1-$n" > /dev/null
  done
}

read_pages() {
  for n in $(seq 100); do
    store cat shop index.html > read
    cmp read expected/index.html
  done
}

maintain() {
  for n in $(seq 25); do store maintain --max-depth 2 --min-saving 1 > /dev/null; done
}

mkdir expected
head -c 200000 /dev/urandom > expected/index.html
store init
store create shop
store seal shop expected > /dev/null

jobs=''
for work in 'seal_pages ann' 'seal_pages bob' 'seal_pages cy' read_pages maintain; do
  $work &
  jobs="$jobs $!"
done

failures=0
for job in $jobs; do wait "$job" || failures=$((failures + 1)); done
[ "$failures" -eq 0 ]

for upload in upload-*; do cp -R "$upload/." expected; done
store export shop site
diff -r expected site
store check
