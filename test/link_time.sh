#!/bin/sh
# Builds the library for C, and tests how long large comparisons keep the link in use.
set -eu

work=$(mktemp -d)
trap 'rm -r "$work"' EXIT

stet build --lib c reconcile.stet -o "$work"

run() {
  cc -O2 -Wall -Wextra -Werror -iquote "$work" -o "$work/$1" \
    "hosts/c/$1.c" hosts/c/test_run.c hosts/c/daemon.c hosts/c/store.c "$work/libreconcile.a" -pthread -lm
  "$work/$1"
}

run test_deleted_keys
run test_loaded_keys
