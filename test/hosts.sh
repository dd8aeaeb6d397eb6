#!/bin/sh
# Runs each hosts/c/tests/test_*.py on an optimized build, and on one with sanitizers.
set -eu

hosts/c/tests/run.sh dist/optimized -O2 discover -s hosts/c/tests &
optimized=$!

# A sanitizer's usual status is 1, which a test would take for ksym refusing its input.
export ASAN_OPTIONS=exitcode=99:detect_leaks=1 UBSAN_OPTIONS=exitcode=99
flags="-O1 -g -fsanitize=address,undefined -fno-sanitize-recover=all dist/sanitized/symbols_rt.c"
hosts/c/tests/run.sh dist/sanitized "$flags" discover -s hosts/c/tests &
sanitized=$!

status=0
wait $optimized || status=1
wait $sanitized || status=1
exit $status
