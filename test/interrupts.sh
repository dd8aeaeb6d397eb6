#!/bin/sh
# Builds an optimized ksym, and sends it signals. It has a folder of its own, since hosts.sh runs beside it.
set -eu

stet build --lib c symbols.stet -o dist/interrupts
cc -O2 -iquote dist/interrupts hosts/c/ksym.c dist/interrupts/libsymbols.a -pthread -o dist/interrupts/ksym
KSYM="$PWD/dist/interrupts/ksym" PYTHONPATH=hosts/c python3 -B -m unittest interrupts
