#!/bin/sh
# Runs README.md's examples just as they're printed.
. hosts/c/test_build.sh

readme=$PWD/README.md

# Prints the first block in this language under one of the README's headings.
readme_block() {
  sed -n "/^## $1\$/,\$p" "$readme" | sed "1,/^\`\`\`$2\$/d" | sed '/^```$/,$d'
}

# Runs the commands under a heading, and expects its text after whatever stet prints of the build.
run_example() {
  readme_block "$1" sh >"$work/commands"
  readme_block "$1" text >"$work/expected"
  sh "$work/commands" >"$work/printed" 2>&1 || { cat "$work/printed" && exit 1; }
  tac "$work/printed" | sed '/^build: passed/,$d' | tac | diff "$work/expected" -
}

readme_block 'Calling it' c >"$work/readme_loop.c"
run_test test_readme

# The commands write to out/, so they run in a copy of the project.
mkdir "$work/project"
cp -R ./*.stet comparison hosts proofs saved "$work/project"
cd "$work/project"
run_example 'Try it'
readme_block 'Catalogs that are being written' c >out/live.c
run_example 'Catalogs that are being written'
