#!/bin/sh
# Tests how long large comparisons keep the link in use.
. hosts/c/test_build.sh

run_test test_deleted_keys
run_test test_loaded_keys
