#!/bin/sh
exec timed/run.sh timed/crowded_shapes.stet
