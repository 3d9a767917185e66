#!/bin/sh
# A thousand sites start from one template and each install the same plugin. Maintenance has to
# reclaim the copies, keep the depth down and leave the sites as they were.
set -eu

. "$(dirname "$0")/helpers.sh"

mkdir -p template/core plugin/gallery post/blog
for n in $(seq 200); do echo "core $n" > "template/core/$n.php"; done
for n in $(seq 20); do head -c 5000 /dev/urandom > "plugin/gallery/$n.js"; done

store init
store create template
store seal template template > log
for n in $(seq 1000); do
  echo "site $n" > plugin/config
  store create "site$n" --from template
  store seal "site$n" plugin > log
done

# One site grows very deep, and replaces its blog folder now and then.
for n in $(seq 200); do
  rm -f post/blog/*
  echo "post $n" > "post/blog/$n.html"
  if [ $((n % 75)) -eq 0 ]; then replace='--delete blog'; else replace=''; fi
  store seal site1 post $replace > log
  if [ "$n" -eq 100 ]; then store save site1@halfway; fi
done

# Making a site match what it has already costs nothing.
store export site2 same
[ "$(store seal site2 same --delete /)" = 'nothing changed' ]
rm same/core/1.php
[ "$(store seal site2 same --delete /)" = 'sealed 2 entries, 0 bytes' ]

names='site1 site1@halfway site2 site1000'
mkdir before after
for name in $names; do store export "$name" "before/$name"; done
[ "$(ls before/site1/blog | wc -l)" -eq 51 ]
[ "$(layer_kilobytes)" -gt 97000 ]

store maintain
[ "$(layer_kilobytes)" -lt 1000 ]
expect_within_depth
store check
for name in $names; do store export "$name" "after/$name"; done
diff -r before after

# There's nothing left to do.
store maintain > log
printf 'squashed 0 sites\nsaved 0 bytes by sharing\nremoved 0 layers, 0 bytes\n' | diff - log
