#!/bin/sh
# Two hundred sites, on a template of seven layers, install the same plugin and take ten releases.
# Maintenance has to keep the store under 100 MB, where a copy for each site would take 400.
set -eu

. "$(dirname "$0")/helpers.sh"

# Creates the sites with OPTION, and has PACE more of them install the plugin in each round.
spread() {
  rm -rf store
  cp -R start store
  for site in $(seq 0 199); do store create "site$site" "$1" theme@v0; done
  for round in $(seq 0 10); do
    if [ "$round" -gt 0 ]; then
      replace theme 100
      store save "theme@v$round"
      store rollout "theme@v$round" > log
      rm -rf new
      mkdir new
      for site in $(seq 0 199); do
        printf '%1000s' "$site $round" > "new/upload$round"
        store seal "site$site" new > log
      done
    fi

    for site in $(seq 0 199); do
      [ $((site / $2)) -eq "$round" ] || continue
      printf '%100s' "$site" > plugin/cart/settings
      store seal "site$site" plugin > log
    done

    rm -rf before after
    store export "site$((round * 20 % 200))" before
    store maintain
    store export "site$((round * 20 % 200))" after
    diff -r before after
    [ "$(store_bytes)" -lt 100000000 ]
    expect_within_depth
  done

  store check
}

mkdir -p plugin/cart
for n in $(seq 200); do head -c 10000 /dev/urandom > "plugin/cart/$n"; done

store init
store create theme
for count in 2000 100 100 100 100 100 100; do replace theme "$count"; done
store save theme@v0
mv store start

spread --from 200
spread --follow 20
