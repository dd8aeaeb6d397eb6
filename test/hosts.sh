#!/bin/sh
# Builds the library and its C caller, and runs the caller's tests. It starts in the package's folder.
set -eu

stet build --lib c symbols.stet -o dist/c

# The arguments go to the C compiler, for ksym and for the programs that the tests build.
build_and_test() {
  flags="-Wall -Wextra -iquote dist/c $* dist/c/libsymbols.a -pthread"
  cc hosts/c/ksym.c $flags -o dist/ksym
  KSYM="$PWD/dist/ksym" LIBRARY_FLAGS="$flags" python3 -B -m unittest discover -s hosts/c
}

build_and_test -O2

# A sanitizer's usual status is 1, which a test would take for ksym refusing its input.
export ASAN_OPTIONS=exitcode=99:detect_leaks=1 UBSAN_OPTIONS=exitcode=99
build_and_test -O1 -g -fsanitize=address,undefined -fno-sanitize-recover=all dist/c/symbols_rt.c
