#!/bin/sh
# Tests the library through the callers in hosts/c.
. hosts/c/test_build.sh

build compare hosts/c/compare.c
build short_of_memory hosts/c/compare.c hosts/c/test_getline.c
sh hosts/c/test_compare.sh "$work/compare" "$work/short_of_memory"

# Prints the first block in this language under one of the README's headings.
readme_block() {
  sed -n "/^## $1\$/,\$p" README.md | sed "1,/^\`\`\`$2\$/d" | sed '/^```$/,$d'
}

readme_block 'Calling it' c >"$work/readme_loop.c"
run_test test_readme

readme_block 'Catalogs that are being written' c >"$work/live.c"
build live -iquote hosts/c "$work/live.c"
"$work/live" >"$work/printed"
readme_block 'Catalogs that are being written' text | cmp - "$work/printed"

run_test test_store
run_test test_damage
run_test test_journals
run_test test_batch_size
run_test test_try
run_test test_large 1000000
