#!/bin/sh
# Sends signals to an optimized ksym.
exec hosts/c/tests/run.sh dist/interrupts -O2 interrupts
