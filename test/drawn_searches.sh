#!/bin/sh
exec test/support/run_optimized.sh test/timed/drawn_searches.stet
