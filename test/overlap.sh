#!/bin/sh
# A seal is refused just if its folder overlaps the store, however the two are spelled.
set -eu

mkdir -p top/beside top/store2 away
echo post > top/beside/post.html
"$PROGRAM" top/store init
"$PROGRAM" top/store2 init
"$PROGRAM" top/store create shop
mkdir -p top/store/spare/inner
ln -s ../top away/top
ln -s ../top/store/layers away/layers

# Prints the ways to name a folder in top. After a link, .. is the parent of where it leads.
spellings() {
  ln -sfn "../top/$1" "away/to-$2"
  echo "top/$1 ./top//$1/ $PWD/top/$1 top/beside/../$1 away/top/$1 away/layers/../../$1 away/to-$2"
}

contents() { ls top/store/layers; cksum top/store/catalog; }

for store in $(spellings store store); do
  before=$(contents)
  for place in .. . store store/layers store/spare/inner; do
    for folder in $(spellings $place upload); do
      code=0
      "$PROGRAM" "$store" seal shop "$folder" > out 2> err || code=$?
      if [ "$code" != 1 ] || ! grep -q 'overlaps the store' err; then
        echo "$store seal shop $folder: exit code $code: $(cat out err)"
        exit 1
      fi
    done
  done

  [ "$(contents)" = "$before" ]
  for place in beside store2; do
    for folder in $(spellings $place upload); do "$PROGRAM" "$store" seal shop "$folder" > out; done
  done
done
