#!/bin/sh
# Runs the built program, $PROGRAM, on the README's example.
set -eu
example=$(dirname "$0")/../example

cat > expected <<'END'
corner typical: pass, worst slack 180 ps
corner slow: fail, worst slack -15 ps
  second: setup slack -15 ps, n0 changes at 1955 ps, clk rises at 2000 ps
corner fast: pass, worst slack 270 ps
overall: fail (2 pass, 1 fail, 0 unknown)
exit 1
END

code=0
"$PROGRAM" "$example/block.net" "$example/corners.txt" --simulator "$example/simulator.sh" > out ||
  code=$?
echo "exit $code" >> out
diff expected out
