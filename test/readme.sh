#!/bin/sh
# The built program prints just what README.md says that it does.
set -e
project=$(dirname "$0")/..
"$PROGRAM" "$project/example/job.txt" --memory "$project/example/memory.txt" --rate 0.12 > printed
sed -n '/^\$ /,/^```$/p' "$project/README.md" | sed '1d;$d' | diff - printed
