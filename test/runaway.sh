#!/bin/sh
# Runs the built program, $PROGRAM, with a simulator whose clock never stops.
set -eu

echo 'flop r DFF rise clk d q' > block.net
printf 'corner %s tt 0.9 25\nwindow DFF 60 25\n' good runaway > corners

cat > sim <<'END'
#!/bin/sh
printf 'net clk\nnet d\n900 d rise\n1000 clk rise\n'
if [ "$2" = --corner=good ]; then echo 'end 2'; exit; fi
exec awk 'BEGIN { for (t = 1001; ; t++) printf "%d clk %s\n", t, t % 2 ? "fall" : "rise" }'
END
chmod +x sim

code=0
STET_MEMORY=16M "$PROGRAM" block.net corners --simulator ./sim --timeout 40s > out || code=$?
echo "exit $code" >> out
diff - out <<'END'
corner good: pass, worst slack 40 ps
corner runaway: unknown, the traces didn't fit in memory, and this was the largest
overall: unknown (1 pass, 0 fail, 1 unknown)
exit 3
END
