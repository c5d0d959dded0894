#!/bin/sh
# Usage: slow/compare.sh REVISION [JOB...]
#
# Fails if a job in slow/compared_jobs.stet takes over 5% more CPU time here than at the revision.
# The two builds run in turns, which cancels most of the noise. Even so, it needs an idle machine.
# Counting instructions is no substitute, since a search spends most of its time waiting for memory.
set -eu

revision=${1:?"give the revision to compare with"}
shift
folder=$(mktemp -d)
trap 'rm -rf "$folder"' EXIT

# Both builds have today's jobs, so only the package differs.
mkdir "$folder/source"
git archive "$revision" | tar -x -C "$folder/source"
cp -R slow test "$folder/source"
(cd "$folder/source" && stet build slow/compared_jobs.stet -o "$folder/before")
stet build slow/compared_jobs.stet -o "$folder/now"

status=0
for job in ${*:-$("$folder/now")}; do
  report=$(stet profile "$folder/before" "$folder/now" --for 1m -- "$job" 2>&1) || true

  # The line is like "CPU:  1.09x slower (between 1.07x and 1.12x)".
  verdict=$(echo "$report" | grep '^ *CPU: ') || { echo "$report"; exit 1; }
  if echo "$verdict" | awk '{ exit !($3 == "slower" && $2 + 0 > 1.05) }'; then
    echo "FAILED $job $verdict"
    status=1
  else
    echo "passed $job $verdict"
  fi
done

exit $status
