#!/bin/sh
# Runs the built program, $PROGRAM, on 1,000 flip-flops and 4 corners, each with a million edges.
set -eu

seq 0 999 | awk '{ print "flop r" $1, "DFF rise clk d" $1, "q" $1 }' > block.net
for setup in 100 200 300 301; do
  printf 'corner setup%s tt 0.9 25\nwindow DFF %s 25\n' $setup $setup
done > corners

# In each cycle one data net changes 500 ps before the clock, but in one cycle it's 300 ps.
awk 'BEGIN {
  cycles = 340000
  print "net clk"
  for (n = 0; n < 1000; n++) print "net d" n
  for (c = 0; c < cycles; c++) {
    way = int(c / 1000) % 2 ? "fall" : "rise"
    printf "%d d%d %s\n", c * 1000 + (c == 333777 ? 700 : 500), c % 1000, way
    printf "%d clk rise\n%d clk fall\n", c * 1000 + 1000, c * 1000 + 1400
  }
  print "end", cycles * 3
}' > trace
printf '#!/bin/sh\nexec cat trace\n' > sim
chmod +x sim

code=0
"$PROGRAM" block.net corners --simulator ./sim > out || code=$?
echo "exit $code" >> out
diff - out <<'END'
corner setup100: pass, worst slack 200 ps
corner setup200: pass, worst slack 100 ps
corner setup300: pass, worst slack 0 ps
corner setup301: fail, worst slack -1 ps
  r777: setup slack -1 ps, d777 changes at 333777700 ps, clk rises at 333778000 ps
overall: fail (3 pass, 1 fail, 0 unknown)
exit 1
END

# With a setup time of 501 ps, every data edge is a violation, and each has to be listed.
printf 'corner slow ss 0.81 125\nwindow DFF 501 25\n' > corners
awk 'BEGIN {
  print "corner slow: fail, worst slack -201 ps"
  for (n = 0; n < 1000; n++) for (c = n; c < 340000; c += 1000) {
    lead = c == 333777 ? 300 : 500
    clock = c * 1000 + 1000
    printf "  r%d: setup slack %d ps, d%d changes at %d ps, clk rises at %d ps\n",
      n, lead - 501, n, clock - lead, clock
  }
  print "overall: fail (0 pass, 1 fail, 0 unknown)"
  print "exit 1"
}' > expected

code=0
"$PROGRAM" block.net corners --simulator ./sim > out || code=$?
echo "exit $code" >> out
cmp expected out
