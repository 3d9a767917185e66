#!/bin/sh
# A template has 20,000 files in 40 layers, and each of its followers adds one. Other writers wait
# for a squash, so its time has to go by what it writes, and not by how many sites get that.
set -eu

sites=${SITES:-500}

. "$(dirname "$0")/helpers.sh"

store init
store create theme
for layer in $(seq 40); do
  mkdir -p "up/plugins/$layer/src"
  for file in $(seq 500); do echo "$layer $file" > "up/plugins/$layer/src/$file.php"; done
  store seal theme up > log
  rm -r up
done

store save theme@v1
mkdir up
for site in $(seq "$sites"); do
  echo "$site" > up/config
  store create "site$site" --follow theme@v1
  store seal "site$site" up > log
done

store ls site7 -R > before

# The limit is on the processor's time, so that a busy machine doesn't fail it.
(ulimit -t 5 && store squash) > log
expect_within_depth
[ "$(ls store/layers | wc -l)" -eq $((sites + 49)) ]
store ls site7 -R | diff before -
store check
