#!/bin/sh
# Five hundred sites, which have each edited three of their template's files, take ten releases and
# add an upload after each. Maintenance has to keep the store within twice its distinct bytes.
set -eu

store() { "$PROGRAM" store "$@"; }

# Seals COUNT of the template's files, picked at random and with new bytes, into SITE.
replace() {
  rm -rf new
  for n in $(shuf -i 0-1999 -n "$2"); do
    mkdir -p "new/part$((n % 40))"
    head -c 10000 /dev/urandom > "new/part$((n % 40))/$n"
  done

  store seal "$1" new > log
  distinct=$((distinct + $2 * 10000))
}

distinct=0
store init
store create theme
replace theme 2000
store save theme@v0
for site in $(seq 500); do
  store create "site$site" --follow theme@v0
  replace "site$site" 3
done

for version in $(seq 10); do
  replace theme 100
  store save "theme@v$version"
  store rollout "theme@v$version" --keep-own > log
  rm -rf new before after
  mkdir new
  for site in $(seq 500); do
    printf '%1000s' "$site $version" > "new/upload$version"
    store seal "site$site" new > log
    distinct=$((distinct + 1000))
  done

  store export "site$version" before
  store maintain
  store export "site$version" after
  diff -r before after
  [ "$(cat store/catalog store/layers/* | wc -c)" -le $((2 * distinct)) ]
  [ -z "$(store sites | awk '$1 !~ /@/ && $2 > 8')" ]
done

store check
