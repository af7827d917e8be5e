#!/bin/sh
# Builds the library for C, and tests it through the callers in hosts/c.
set -eu

work=$(mktemp -d)
trap 'rm -r "$work"' EXIT

stet build --lib c reconcile.stet -o "$work"

build() {
  cc -O2 -Wall -Wextra -Werror -iquote "$work" -o "$work/$1" \
    "hosts/c/$1.c" hosts/c/daemon.c hosts/c/store.c "$work/libreconcile.a" -pthread -lm
}

build compare
sh hosts/c/test_compare.sh "$work/compare"

build test_large
"$work/test_large" 1000000
