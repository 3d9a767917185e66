#!/bin/sh
# Five hundred sites, which have each edited three of their template's files, take ten releases and
# add an upload after each. Maintenance has to keep the store within twice its distinct bytes.
set -eu

. "$(dirname "$0")/helpers.sh"

uploaded_bytes=0
store init
store create theme
replace theme 2000
store save theme@v0
for site in $(seq 500); do
  store create "site$site" --follow theme@v0
  replace "site$site" 3
done

for version in $(seq 10); do
  replace theme 100
  store save "theme@v$version"
  store rollout "theme@v$version" --keep-own > log
  rm -rf new before after
  mkdir new
  for site in $(seq 500); do
    printf '%1000s' "$site $version" > "new/upload$version"
    store seal "site$site" new > log
    uploaded_bytes=$((uploaded_bytes + 1000))
  done

  store export "site$version" before
  store maintain
  store export "site$version" after
  diff -r before after
  [ "$(store_bytes)" -le $((2 * (replaced_bytes + uploaded_bytes))) ]
  expect_within_depth
done

store check
