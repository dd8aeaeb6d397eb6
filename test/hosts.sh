#!/bin/sh
# Builds the library and its C caller, and runs the caller's tests. It starts in the package's folder.
set -eu

stet build --lib c symbols.stet -o dist/c

# The first argument names the program. The rest go to the C compiler, for it and for those that the tests build.
build_and_test() {
  program="dist/$1"
  shift
  flags="-Wall -Wextra -iquote dist/c $* dist/c/libsymbols.a -pthread"
  cc hosts/c/ksym.c $flags -o "$program"
  KSYM="$PWD/$program" LIBRARY_FLAGS="$flags" python3 -B -m unittest discover -s hosts/c
}

build_and_test ksym -O2 &
optimized=$!

# A sanitizer's usual status is 1, which a test would take for ksym refusing its input.
export ASAN_OPTIONS=exitcode=99:detect_leaks=1 UBSAN_OPTIONS=exitcode=99
build_and_test ksym_sanitized -O1 -g -fsanitize=address,undefined -fno-sanitize-recover=all dist/c/symbols_rt.c &
sanitized=$!

status=0
wait $optimized || status=1
wait $sanitized || status=1
exit $status
