#!/bin/sh
exec timed/run.sh timed/crowded_searches.stet
