#!/bin/sh
exec test/support/run_optimized.sh test/timed/crowded_searches.stet
