# What the scripts in this folder share. They source it, and work on the folder `store`.

store() { "$PROGRAM" store "$@"; }

layer_kilobytes() { echo $(($(cat store/layers/* | wc -c) / 1024)); }
store_bytes() { cat store/catalog store/layers/* | wc -c; }

# Fails if a site has more layers than the default limit. Restore points may.
expect_within_depth() { [ -z "$(store sites | awk '$1 !~ /@/ && $2 > 8')" ]; }

replaced_bytes=0

# replace SITE COUNT seals that many of a template's 2,000 files into SITE, picked at random and
# with new bytes. It adds their size to replaced_bytes.
replace() {
  rm -rf new
  for n in $(shuf -i 0-1999 -n "$2"); do
    mkdir -p "new/part$((n % 40))"
    head -c 10000 /dev/urandom > "new/part$((n % 40))/$n"
  done

  store seal "$1" new > log
  replaced_bytes=$((replaced_bytes + $2 * 10000))
}
