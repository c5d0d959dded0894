#!/bin/sh
exec timed/run.sh timed/drawn_searches.stet
