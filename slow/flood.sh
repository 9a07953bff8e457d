#!/bin/sh
# Runs test/flood.py with all of its entries in one challenge, where each is compared with the rest.
set -e
cd "$(dirname "$0")/.."
stet build
project=$PWD
export PROGRAM="$project/tmp/main" PORT="${PORT:-8099}"
export URL="http://127.0.0.1:$PORT"
folder=$(mktemp -d)
trap 'rm -r "$folder"' EXIT
cd "$folder"
"$project/test/flood.py" 1
