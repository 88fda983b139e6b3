#!/bin/sh
# Runs test/run.py with as many paddocks, herds and stays as the server holds. It takes some minutes.
# Usage: PROGRAM=/path/to/server PORT=number slow/largest.sh
set -e
script=$(cd "$(dirname "$0")/../test" && pwd)/run.py
folder=$(mktemp -d)
trap 'rm -r "$folder"' EXIT
cd "$folder"
"$script" 5000 5000 10000
