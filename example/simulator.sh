#!/bin/sh
# A toy simulator for block.net alone: two cycles of a 1 GHz clock, with a delay for each process.
set -eu

for option in "$@"; do
  case $option in
    --process=ff) delay=520 ;;
    --process=tt) delay=780 ;;
    --process=ss) delay=955 ;;
  esac
done

cat <<TRACE
net clk
net d
net n0
700 d rise
1000 clk rise
1500 clk fall
$((1000 + delay)) n0 fall
2000 clk rise
end 5
TRACE
