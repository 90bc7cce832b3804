#!/bin/sh
# Runs test/run.stet with all 500 files of its largest request rejected. It doesn't use `stet test`,
# which wouldn't pass REJECT_ALL on.
set -e
cd "$(dirname "$0")/.."
stet build
folder=$(mktemp -d)
trap 'rm -rf "$folder"' EXIT
export PORT="${PORT:-8391}"
REJECT_ALL=1 PROGRAM="$PWD/tmp/main" DATA="$folder/data" URL="http://127.0.0.1:$PORT" stet run test/run.stet
echo passed
