#!/bin/sh
# A release that fixes 100 files and removes a folder goes out to 1,200 sites. Every eighth has
# edited one of those files, and mustn't lose that.
set -eu

. "$(dirname "$0")/helpers.sh"

mkdir -p v1/core v1/legacy fix/core own/core
for n in $(seq 2000); do echo "core $n" > "v1/core/$n.php"; done
echo old > v1/legacy/page.php
for n in $(seq 100); do head -c 10240 /dev/urandom > "fix/core/$n.php"; done

store init
store create theme
store seal theme v1 > log
store save theme@v1
for n in $(seq 1200); do
  store create "site$n" --follow theme@v1
  if [ $((n % 8)) -eq 0 ]; then
    echo "site $n" > own/core/7.php
    store seal "site$n" own > log
  fi
done

store seal theme fix --delete legacy > log
store save theme@v2
before=$(layer_kilobytes)

code=0
store rollout theme@v2 > log || code=$?
[ "$code" -eq 1 ]
[ "$(tail -n 1 log)" = '1,050 updated, 150 held back' ]
[ "$(grep -c ' conflict core/7.php$' log)" -eq 150 ]
store rollout theme@v2 --keep-own > log
[ "$(tail -n 1 log)" = '150 updated, 0 held back' ]

# The first lot use the release's own layer, and the others share one copy of the other 99 files.
[ $(($(layer_kilobytes) - before)) -lt 1024 ]

store export theme@v2 expected
store export site1 site1
diff -r expected site1
echo 'site 8' > expected/core/7.php
store export site8 site8
diff -r expected site8

# They all go on following the template under a new name.
store rename theme skin
store rollout skin@v1 --keep-own > log
[ "$(tail -n 1 log)" = '1,200 updated, 0 held back' ]
store check
