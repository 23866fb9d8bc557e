#!/bin/sh
# Runs the built program, $PROGRAM, with real simulators that misbehave.
set -eu

echo 'flop r DFF rise clk d q' > block.net

# Each corner's name says what its simulator does.
cat > sim <<'END'
#!/bin/sh
corner=${2#--corner=}
hang() { sleep 60 & echo $! > "$corner.pid"; }
printf 'net clk\nnet d\n900 d rise\n1000 clk rise\n'
case $corner in
  cut) exit 0 ;;
  meet*)  # It ends only once all 100 have started.
    touch "started.$corner"
    until set -- started.*; [ $# = 100 ]; do sleep 0.2; done ;;
esac
echo 'end 2'
case $corner in
  crash) echo 'bad pointer' >&2; kill -KILL $$ ;;
  stuck) trap '' TERM; hang; wait ;;
  polite) trap 'echo Received SIGTERM' TERM; hang; wait ;;
  stray) hang ;;
esac
END
chmod +x sim

write_corners() {
  for name in "$@"; do printf 'corner %s tt 0.9 25\nwindow DFF 60 25\n' "$name"; done > corners
}

# Runs a sweep with a time limit, and compares its report and exit code with standard input.
expect_sweep() {
  code=0
  "$PROGRAM" block.net corners --simulator "$1" --timeout "$2" > out < /dev/null || code=$?
  echo "exit $code" >> out
  diff - out
}

eventually() {
  for _ in $(seq 100); do
    if "$@"; then return; fi
    sleep 0.1
  done
  echo "never happened: $*"
  exit 1
}

is_gone() { ! kill -0 "$(cat "$1")" 2> /dev/null; }

write_corners good crash cut stuck polite stray
expect_sweep ./sim 5s <<'END'
corner good: pass, worst slack 40 ps
corner crash: unknown, the simulator was killed by signal 9
  simulator: bad pointer
corner cut: unknown, the trace is truncated
corner stuck: unknown, the simulator timed out
corner polite: unknown, the simulator timed out
corner stray: unknown, the simulator left a process running, which may have had more to write
overall: unknown (1 pass, 0 fail, 5 unknown)
exit 3
END
is_gone stuck.pid
is_gone stray.pid

write_corners good
expect_sweep ./absent 5s <<'END'
corner good: unknown, the simulator couldn't be run: no such file or folder
overall: unknown (0 pass, 0 fail, 1 unknown)
exit 3
END

write_corners $(seq -f 'meet%g' 100)
{
  seq -f 'corner meet%g: pass, worst slack 40 ps' 100
  echo 'overall: pass (100 pass, 0 fail, 0 unknown)'
  echo 'exit 0'
} | expect_sweep ./sim 50s

# A sweep that's interrupted gives no verdict, and leaves no simulator behind.
rm stuck.pid
write_corners good stuck
"$PROGRAM" block.net corners --simulator ./sim > out &
runner=$!
eventually test -s stuck.pid
kill -TERM $runner
code=0
wait $runner || code=$?
test $code = 143
test ! -s out
eventually is_gone stuck.pid
