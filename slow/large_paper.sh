#!/bin/sh
# Runs test/large_paper.py with every day's history, at the sizes in README.md. It takes about 10
# minutes and 10 GB of disk. Run it from the project's top. It prints just the times, unless the
# script fails.
set -e
for shops in 2000 13000; do
  output=$(SHOPS=$shops WEEKDAYS=7 stet test --scripts --only large_paper -v \
    --script-env SHOPS,WEEKDAYS --script-limit 3600 2>&1) || { printf '%s\n' "$output"; exit 1; }
  printf '%s\n' "$output" | sed -n 's/^test.large_paper.py: printed *//p'
done
