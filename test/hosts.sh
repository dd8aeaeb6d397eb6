#!/bin/sh
# Builds the library and its C caller, and runs the caller's tests. It starts in the package's folder.
set -eu

stet build --lib c symbols.stet -o dist/c
cc -O2 -Wall -Wextra -iquote dist/c hosts/c/ksym.c dist/c/libsymbols.a -pthread -o dist/ksym
KSYM="$PWD/dist/ksym" python3 -B -m unittest discover -s hosts/c
