#!/bin/sh
# Builds an optimized ksym, and times it. It has a folder of its own, since hosts.sh runs beside it.
set -eu

stet build --lib c symbols.stet -o dist/large_logs
cc -O2 -iquote dist/large_logs hosts/c/ksym.c dist/large_logs/libsymbols.a -pthread -o dist/large_logs/ksym
KSYM="$PWD/dist/large_logs/ksym" PYTHONPATH=hosts/c python3 -B -m unittest large_logs large_texts
