#!/bin/sh
# Runs test/large_paper.py with every day's history, at the sizes in README.md. It takes about 10
# minutes and 10 GB of disk. Run it from the project's top. Each time is printed on a line that
# gives the number of shops.
set -e
for shops in 2000 13000; do
  SHOPS=$shops WEEKDAYS=7 stet test --scripts --only large_paper -v \
    --script-env SHOPS,WEEKDAYS --script-limit 3600
done
