#!/bin/sh
# Tests the library through the callers in hosts/c.
. hosts/c/test_build.sh

build compare hosts/c/compare.c
build short_of_memory hosts/c/compare.c hosts/c/test_getline.c
sh hosts/c/test_compare.sh "$work/compare" "$work/short_of_memory"

run_test test_store
run_test test_damage
run_test test_journals
run_test test_batch_size
run_test test_try
run_test test_large 1000000
