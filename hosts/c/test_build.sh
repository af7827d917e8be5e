# The scripts in test/ begin by sourcing this. It builds the library for C in $work, which is removed
# when the script ends.
set -eu

work=$(mktemp -d)
trap 'rm -r "$work"' EXIT

stet build --lib c reconcile.stet -o "$work"

# Builds the program $work/NAME from the arguments after NAME, with the sample daemon and its store.
build() {
  name=$1
  shift
  cc -O2 -Wall -Wextra -Werror -iquote "$work" -o "$work/$name" \
    "$@" hosts/c/daemon.c hosts/c/store.c "$work/libreconcile.a" -pthread -lm
}

# Builds hosts/c/NAME.c with the tests' harness, and runs it with the arguments after NAME.
run_test() {
  build "$1" "hosts/c/$1.c" hosts/c/test_run.c
  program=$work/$1
  shift
  "$program" "$@"
}
