# Corner Sweep Runner

Simulates a netlist at every process corner at once, and checks each flip-flop's setup-hold window
in each trace. A corner whose simulator crashes, times out or leaves a truncated trace is unknown,
and never passes.

Build it with `stet release -o out/corner-sweep`, and try it on the example:

    $ out/corner-sweep example/block.net example/corners.txt --simulator example/simulator.sh
    corner typical: pass, worst slack 180 ps
    corner slow: fail, worst slack -15 ps
      second: setup slack -15 ps, n0 changes at 1955 ps, clk rises at 2000 ps
    corner fast: pass, worst slack 270 ps
    overall: fail (2 pass, 1 fail, 0 unknown)

`--timeout 90m` sets each run's time limit, which is otherwise an hour. The exit code is 0 for pass,
1 for fail, 3 for unknown, 2 for bad input, and 4 if the report couldn't be written.

A data edge's slack is its distance from an active clock edge, less the setup time if it comes
before, or the hold time if it comes after. A negative slack is a violation.

## Formats
All times are whole picoseconds, up to 10^18, and lines end with LF or CR LF. In the two files, `#`
starts a comment.

**The netlist** names the flip-flops. Lines that start with `gate`, `input` or `output` are left to
the simulator.

    flop NAME CELL rise|fall CLOCK DATA OUTPUT

**The corner list** follows each corner with a window for each type of cell that the netlist uses.

    corner NAME PROCESS VOLTAGE TEMPERATURE
      window CELL SETUP HOLD

**The simulator** is any program, usually a script around your own. It's started for each corner as

    PROGRAM --netlist=FILE --corner=NAME --process=P --voltage=V --temperature=T

It has to write **the trace**, and nothing else, to standard output, and exit with 0.

    net NET              declares a net before its edges; every clock and data net needs one
    TIME NET rise|fall   an edge; those of one net are in order of time, and alternate
    end COUNT            the last line, with the number of edges, and a line break after it

Take care with a wrapper script:
- **It has to fail if your simulator does.** In `sim | convert`, a crash is hidden unless the script
  has `set -o pipefail`, and the part that was simulated may then pass.
- It has to wait for all that it starts, even a `tee`, or the corner is unknown.
- Each simulator opens the netlist again. So that has to be an ordinary file, not a pipe or
  /dev/stdin, and mustn't change during the sweep.

## Memory and time
The traces are held in memory, at 8 to 16 bytes an edge. 27 corners of 6 million edges each took
34 s and 1.4 GB.

Together they may take half of the machine's or the container's memory. Past that, as when a
testbench never finishes, the corner with the largest trace is stopped and is unknown, and the
others go on. On a shared machine, set a lower limit to take half of, as with `STET_MEMORY=8G`.
`STET_MEMORY=0` sets none. That limit doesn't cover the check, which needs about 40 more bytes for
each edge of the busiest data net, or the violations that it finds.

One core reads all the traces, at about 5 million edges a second. If the simulators together write
faster, they have to wait, and that counts toward their time limits.

## What's proved, and what's tested
The proofs are about a sweep that runs to its end, and not one that's interrupted, panics or runs
out of memory. They trust Stet's standard library, as to say how a child process ended.

**The two files.** If they're accepted, there's a flip-flop for each `flop` line and a corner for
each `corner` line, as written and in order, and no others. Each corner has just the windows that
follow its line. A netlist with a misspelled keyword is never accepted. That valid files are
accepted, that repeated names and other kinds of line break are refused, and the messages are only
tested.

**A trace** is only accepted if its lines are nets and edges, and then one `end` line with the exact
number of edges. So one that lacks its last lines, or has only lost or only gained edges, is never
accepted. Each net has just the edges that those lines give it. The proof starts from the lines that
the reader is given. Cutting the output into lines and passing each one on is only tested, and that
includes an unfinished last line. So are accepting a valid trace, and refusing a net that's declared
twice or whose edges are out of order or don't alternate.

**The simulators.** None is waited for until all have been started, each gets the time limit that
was asked for, and the report doesn't begin until all have ended. Each is judged by the exit status
that was reported for it. No more output is read until the traces fit in their share of memory, by
the program's own estimate of their size. What's only tested is that each corner is given its own
simulator, with the right arguments, and gets that one's output, that simulators are stopped on time
and leave nothing running, and which trace is given up when memory is short.

**The check.** Given each trace and how its simulator ended:
- A corner is unknown if its simulator didn't exit with 0 or left its output open, or its trace
  wasn't accepted, lacks a flip-flop's net or has no pair of edges to check. Its reason is one of
  those that's true of it, and a timeout is always named.
- Any other corner passes exactly when no data edge is inside a window of any flip-flop.
- Its worst slack is the minimum over all pairs of an active clock edge and a data edge.
- Each violating data edge is found once for each flip-flop, and no other is. It's paired with the
  clock edge that it violates most, or the later of two that it violates equally.
- The overall verdict is pass exactly when every corner passed, and fail exactly when any failed.

**The report and the exit code.** A sweep only exits with 0, 1 or 3 after it has printed the whole
report, and the code is that of the verdict in the last line. The report has each corner's verdict
and worst slack, and a line for every violation that was found, however many there are. An exit with
2 has started no simulator, and one with 4 has failed to write. The proof starts once the command
line has been read, so it leaves out `--help`, which exits with 0 too. The wording of an unknown
corner's reason, and its simulator's message, are only tested.

So 0 means that every simulator ended well, and that each corner has a complete trace with no
violation in it. That it's the trace which the corner's simulator wrote is only tested. Nor does 0
mean that every flip-flop was tried: one with no active clock edge or no data edge is listed as
"not exercised", and doesn't stop a pass.

The whole report and the exit code are also compared with a check of every pair of edges, on
generated netlists, corners and traces. The scripts in test/ run the built program with real
processes, with a million edges a corner, with 340,000 violations, and with a trace that never ends.
