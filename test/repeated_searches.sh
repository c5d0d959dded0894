#!/bin/sh
exec timed/run.sh timed/repeated_searches.stet
