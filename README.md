# Corner Sweep Runner

Simulates a netlist at every process corner at once, and checks each flip-flop's setup-hold window
in each trace. A corner whose simulator crashes, times out or leaves a truncated trace is unknown,
and never passes.

Build it with `stet release -o out/corner-sweep`, and try it on the example:

    $ out/corner-sweep example/block.net example/corners.txt --simulator example/simulator.sh
    corner typical: pass, worst slack 180 ps
    corner slow: fail, worst slack -15 ps
      second: setup slack -15 ps, n0 changes at 1955 ps, clk rises at 2000 ps
    corner fast: pass, worst slack 270 ps
    overall: fail (2 pass, 1 fail, 0 unknown)

`--timeout 90m` sets each run's time limit, which is otherwise an hour. The exit code is 0 for pass,
1 for fail, 3 for unknown, 2 for bad input, and 4 if the report couldn't be written.

A data edge's slack is its distance from an active clock edge, less the setup time if it comes
before, or the hold time if it comes after. A negative slack is a violation.

## Formats
All times are whole picoseconds, up to 10^18. In the two files, `#` starts a comment.

**The netlist** names the flip-flops. Lines that start with `gate`, `input` or `output` are left to
the simulator.

    flop NAME CELL rise|fall CLOCK DATA OUTPUT

**The corner list** follows each corner with a window for each type of cell that the netlist uses.

    corner NAME PROCESS VOLTAGE TEMPERATURE
      window CELL SETUP HOLD

**The simulator** is any program, usually a script around your own. It's started for each corner as

    PROGRAM --netlist=FILE --corner=NAME --process=P --voltage=V --temperature=T

It has to write **the trace**, and nothing else, to standard output, and exit with 0.

    net NET              declares a net before its edges; every clock and data net needs one
    TIME NET rise|fall   an edge; those of one net are in order of time, and alternate
    end COUNT            the last line, with the number of edges, and a line break after it

The traces are held in memory, at 8 to 16 bytes an edge. 27 corners of 6 million edges each took
34 s and 1.4 GB.

## What's proved, and what's tested
Given the flip-flops, the windows, each trace as it was read and how each simulator ended, it's
proved that:
- A corner is unknown if its simulator didn't exit with 0, or its trace was found incomplete, lacks
  a flip-flop's net or has no pair of edges to check.
- Any other corner passes exactly when no data edge is inside a window of any flip-flop.
- Its worst slack is the minimum over all pairs of an active clock edge and a data edge.
- Every violating data edge is found, and no other.
- The overall verdict is pass exactly when every corner passed.

The rest is only tested: reading the two files and the traces, which includes noticing that a trace
is truncated; running the simulators at once, ending them on time and waiting for all of them before
the verdict; and turning the results into the printed report and the exit code. The report's slacks
and violations are compared with a check of every pair of edges, on generated traces.
