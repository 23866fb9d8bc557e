// Runs one simulator for each corner, all at once, and collects their traces.
import children { Children }
import exec { any_argument }
import system
import tasks
import ./corners { Corner }
import ./signoff { Recording, Run }
import ./trace

// How long a simulator gets between SIGTERM and SIGKILL, as to hand back its license.
const grace = 2s

// How much is kept from the end of a simulator's standard error.
const kept_error_bytes = 1000

// What's known so far of one corner's simulator.
type Job { reader: trace.Reader, errors: List<u8> = [], result: exec.RunResult? = none }

spec fn has_exited(at: Int, status: exec.ExitStatus, is_output_whole: Bool) -> Bool {
  any Children<Int>.next(_) returned event {
    event is some(:exited(index, ended))
      and index == at
      and ended.status == status
      and ended.complete == is_output_whole
  }
}

fn held_bytes(jobs: [Job]) -> Int { jobs.sum(job => job.reader.held_bytes) }

// Returns a Run for each corner, in the same order, once every simulator has exited. `room` is how
// many bytes of memory their traces may take together.
pub fn run_all(
  simulator: Setting,
  netlist: Path,
  corners: [Corner],
  timeout: Duration,
  room: Size,
) -> List<Run> {
  claim result.size == corners.size

  // Each run has the status of its own simulator, which has exited.
  claim every at, run in result { has_exited(at, run.status, run.is_output_whole) }

  // It waits for none until it has started them all, and gives each the same time limit.
  claim before Children<Int>.wait(_) { Children<Int>.add.calls.size == corners.size }
  claim before Children<Int>.add(_, _, _, limit, _) { limit == timeout }

  var running = Children<Int>.new(max_queued_bytes: 0)
  starts = tasks.map(corners, corner => start(simulator, netlist, corner))
  for index, started in take starts {
    _ = running.add(index, started, timeout, exec.StopOptions { grace })
  }

  var jobs = List.filled_by(corners.size, _ => Job { reader: trace.Reader.new() })
  while not running.is_empty() {
    invariant every at, job in jobs {
      if job.result is some(ended) { has_exited(at, ended.status, ended.complete) }
    }

    // Whatever the simulators write, no more is read until the traces fit in their room.
    invariant held_bytes(jobs) <= room

    running.wait()
    while running.next() is some(event) {
      match take event {
        :output(index, chunk) => {
          edit reader = jobs[index].reader
          reader.feed(chunk)
          if reader.is_rejected() { running.stop(index) }
        }
        :error(index, chunk) => jobs[index].keep_errors(chunk)
        :exited(index, result) => jobs[index].result = result
        :writable(_) => {}
      }
    }

    // A simulator that never finishes would otherwise take the whole sweep down with it.
    while held_bytes(jobs) > room {
      largest = jobs.find_max_by(job => job.reader.held_bytes) else panic("a job holds the bytes")
      jobs[largest].reader.discard()
      running.stop(largest)
    }
  }

  var runs = List<Run>()
  for job in take jobs { runs.push(job.finish()) }
  runs
}

fn start(simulator: Setting, netlist: Path, corner: Corner) -> exec.StartResult {
  command: Command = """
    {simulator} --netlist={any_argument(netlist)} --corner={any_argument(corner.name)}
    --process={any_argument(corner.process)} --voltage={any_argument(corner.voltage)}
    --temperature={any_argument(corner.temperature)}
    """

  // A simulator is often a wrapper script, and a tree ends whatever that started too.
  exec.start(command, exec.Start { output: :pipe, error: :pipe, group: :tree(0s) })
}

fn Job.keep_errors(edit self, chunk: [u8]) {
  @errors.extend(chunk)
  @errors = copy @errors.last_items(kept_error_bytes)
}

fn Job.finish(take self) -> Run {
  Job { reader, errors, result } = take self
  some(ended) = result else panic("every child has an exit event")
  Run {
    status: ended.status,
    is_output_whole: ended.complete,
    recording: Recording.complete(reader.finish()) catch problem { Recording.unusable(problem) },
    last_message: errors.utf8_lossy().trim().lines().last() else "",
  }
}
