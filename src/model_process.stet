// Notices that the model's Python is frozen, and kills it. The runtime only replaces a process that
// has ended.
import io
import system
import tasks
import unix { Machine, Process, ProcessControl, ProcessInfo }
import ./fair_value { FairValue }

const seconds_per_try = 10

// Cancels the waits in `call` once it has had its time.
pub fn in_time<R, E>(call: fn() -> R fails E) -> R fails E {
  tasks.cancel_when(call, () => {
    // Counted one by one, so a pause of the whole replay uses up at most one of these seconds. With
    // a single deadline, it would get a sound model killed.
    for _ in 0..seconds_per_try {
      if tasks.sleep(1s) is not :woke { return }
    }
  })
}

pub port ModelProcess {
  // The next call to the model goes to a new process.
  kill() within forever -> done
}

default ModelProcess = Python {}

type Python {}

Python is ModelProcess {
  fn kill(self) -> ModelProcess.kill {
    kill_python() catch e {
      Log.line("uncross: the frozen model couldn't be killed: {e}")
    }

    // If Python was still starting, the next call panics to say so. That mustn't be a try's.
    tasks.isolated(() => { _ = FairValue.ping() }) catch _ {}
    :done
  }
}

// The runtime forks a helper, which has this program's name, and the helper starts Python. The
// program may have other children, such as those that a shell makes for `> >(sort | gzip)`.
fn kill_python() {
  own_pid = Process.pid()
  own = process_info(own_pid) else return
  for helper in children_of(own_pid) {
    if helper.info.name != own.name { continue }
    for python in children_of(helper.pid) { kill(python) }
  }
}

type Pid = Int where it > 1
data Child { pid: Pid, info: ProcessInfo }

fn children_of(parent: Int) -> List<Child> {
  io.read_text("/proc/{parent}/task/{parent}/children").words().filter_map(word => {
    pid = try Pid.of(try word.to_int())
    info = try process_info(pid)
    if info.parent == parent { Child { pid, info } } else { none }
  })
}

// Returns none if the process has gone.
fn process_info(pid: Int) -> ProcessInfo? {
  if Machine.process(pid) is :ok(info) { info } else { none }
}

fn kill(process: Child) {
  start_time = process.info.start_time else return
  _ = ProcessControl.signal_exact(process.pid, start_time, :kill)
  _ = tasks.within(1s, () => ProcessControl.wait_for_exit(process.pid, start_time))
}
