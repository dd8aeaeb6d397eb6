#!/bin/sh
# Builds the library and ksym, and runs some of the tests here on them. The scripts in test/ call this.
#
# Usage, from the package's folder: hosts/c/tests/run.sh FOLDER COMPILER_FLAGS UNITTEST_ARGUMENT...
# The build goes in FOLDER, and runs that go on side by side each need their own.
set -eu

folder=$1
flags="-Wall -Wextra -iquote $folder $2 $folder/libsymbols.a -pthread"
shift 2

stet build --lib c symbols.stet -o "$folder"
cc hosts/c/*.c $flags -o "$folder/ksym"
KSYM="$PWD/$folder/ksym" LIBRARY_FLAGS="$flags" PYTHONPATH=hosts/c/tests python3 -B -m unittest "$@"
