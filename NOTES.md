# Notes

## Open questions about the spec
- **Is a data edge exactly on the window's border "within" it?** Taken as no. Its slack is 0, and
  timing tools count a slack of 0 as met.
- **Which formats, and which simulator?** The spec names none, so the netlist, the corner list and
  the trace are small line formats of our own, and the user names the simulator. A real one needs a
  wrapper script.
- **Where do setup and hold times come from?** They differ by corner, so the corner list gives them,
  for each type of flip-flop.
- **Does a trace that exercises nothing pass?** If no flip-flop has both an active clock edge and a
  data edge, there's no worst slack, and the corner is unknown. If only some lack them, the report
  names those, and the corner can still pass, with exit code 0. That's so even for a flip-flop whose
  clock never ticks, and a build that reads only the exit code won't notice. Such a corner could be
  unknown instead.
- **Should a negative setup or hold time shrink the window from the other side?** Taken as no, by
  the spec's words. With a setup of 60 and a hold of -20, an edge 10 ps before the clock fails here,
  though Verilog's `$setuphold` would allow it.
- **Should a trace have to reach a given time?** It needn't, so a simulation that stops early passes
  if its wrapper still writes the end line and exits with 0. The corner list could name that time.
- **Should the two files have to end with a line break?** They needn't, so a corner list that's cut
  from `window DFF 60 250` to `window DFF 60 25` is accepted. One that's cut between lines could
  only be noticed with an end line.
- **May a simulator's helper outlive it for a moment?** Taken as no, so a wrapper that logs through
  `2> >(tee log)` can make its corners unknown. They could get 2 s, but then nobody would see how a
  simulator that was put in the background had ended.
- **What's the overall verdict when it isn't pass?** Fail if any corner failed, or else unknown.

## Rules that must always hold
1. A corner never passes if a data edge lies within setup before, or hold after, an active clock
   edge of any flip-flop.
2. A corner's worst slack is the smallest slack of any pair of edges in that corner.
3. Every violating data edge is reported, and no other.
4. A corner that crashed, timed out or left a truncated trace is unknown, and never passes.
5. The overall verdict is pass only if every corner passed.
6. All corners run at once, and the verdict comes only after every simulator has exited.
7. Every flip-flop in the netlist is checked at every corner in the list, even one that has
   another's clock and data.
8. The exit code is that of the verdict that's printed.
9. A simulator that writes without end doesn't cost the sweep its report.

## Other rules
- A data edge at the very time of an active clock edge is always a violation, of the longer side of
  the window, or of setup if the two are as long.
- A setup or hold time may be negative, but their sum has to be more than 0. A negative one adds
  slack on its own side of the clock edge, and doesn't excuse an edge on the other side.
- A violating data edge is listed once for each flip-flop, with the clock edge that it violates
  most. If it violates two equally, that's the later one.
- Corners and flip-flops are listed in their files' order, and violations by time.
- Only edges in the trace are checked, so a simulation should run past its last hold window.
- An unknown corner shows no slack and no violations, even if part of its trace had some. It shows
  the reason, and the last line in the last 1,000 bytes of its simulator's standard error. If the
  simulator timed out, that's the reason, whatever it wrote.
- A mistake in either file stops the sweep before any simulator starts. That includes a repeated
  name, a missing window, and a file with no flip-flops or no corners.
- A lone CR, a form feed or another of Unicode's line breaks in the middle of a line is such a
  mistake, even in a comment.
- A simulator is stopped at its time limit, or at the first line that isn't part of a valid trace or
  is over 1 MiB with its line break. It gets SIGTERM, and SIGKILL 2 s later.
- When the traces outgrow their memory, the largest is given up, even if its simulator has ended.
  An edge counts as 8 bytes, and a net as 200 and its name.
- Blank lines in a trace are skipped.
- A process that a simulator leaves running is killed, and the corner is unknown.
- An interrupted sweep kills its simulators, and prints no verdict.
