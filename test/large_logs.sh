#!/bin/sh
# Times an optimized ksym.
exec hosts/c/tests/run.sh dist/large_logs -O2 large_logs large_texts
