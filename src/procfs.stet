// Finds a server's processes in /proc, and reads their counters.
import io
import ./samples { Pid, Worker }

// /proc counts in USER_HZ, which is 100 whatever the kernel's own timer is.
const tick = 10ms

// A mask of signals starts at signal 1, and SIGCHLD is 17.
const child_signal_bit = 1 << 16

pub data UnreadableStat { pid: Pid }

UnreadableStat is Shown {
  fn text(self) -> LogLine { "/proc/{@pid}/stat isn't in Linux's format" }
}

pub data Entry {
  parent: Int,
  worker: Worker,
  ignores_children: Bool = false,  // If so, its children's time isn't added to its own as they end.
}

// Reads the text of /proc/PID/stat. The fields are numbered as in proc(5).
fn parse_stat(pid: Pid, stat: [u8]) -> Entry? {
  // Field 2 is the program's name, which may itself hold spaces and parentheses.
  fields = (try stat.cut_last(')').1).words().list()

  var cpu = 0s
  for position in 14..=17 { cpu += tick * (try number_at(fields, position)) }

  // A process also shows as Z when just its first thread has exited.
  thread_count = try number_at(fields, 20)
  is_zombie = fields[0] == "Z".bytes and thread_count <= 1

  started = tick * (try number_at(fields, 22))
  Entry {
    parent: try number_at(fields, 4),
    worker: Worker { pid, started, cpu, is_zombie },
    ignores_children: ((try number_at(fields, 33)) & child_signal_bit) != 0,
  }
}

fn number_at(fields_from_third: [[u8]], position: Int) -> Size? {
  Size.of(try (try fields_from_third.get(position - 3)).to_int())
}

// Its parent is waiting for it right now, and may have been given its time already.
fn is_being_reaped(stat: [u8]) -> Bool {
  stat.cut_last(')').1 is some(rest) and rest.starts_with(" X")
}

// Returns none if the process is gone, or is hidden from this user by `hidepid`.
fn read_process(pid: Pid) -> Entry? {
  path: Path = "/proc/{pid}/stat"
  stat = io.read(path) catch e {
    // One that ends between the open and the read gives ESRCH, which has no reason of its own.
    if e.reason is :missing | :denied or not io.exists(path) { return none }
    fail e
  }

  if is_being_reaped(stat) { return none }
  parse_stat(pid, stat) else fail UnreadableStat { pid }
}

pub fn list_processes() -> List<Entry> {
  io.list_names("/proc").filter_map(name => read_process(try Pid.of(try name.to_int())))
}

// Returns those of `known` that still exist, and all their descendants but the recorder. So a
// worker stays in the family when its parent dies.
fn family(processes: [Entry], known: [Worker], recorder: Pid) -> List<Entry> {
  known_ids = Set.of(known.map(worker => worker.id()))
  var found = List<Entry>(), children = Map<Int, List<Entry>>()
  for process in processes {
    if known_ids.has(process.worker.id()) {
      found.push(process)
    } else if process.worker.pid != recorder {
      children.get_or_insert(process.parent, []).push(process)
    }
  }

  var visited = 0
  while visited < found.size {
    if children.swap_remove(found[visited].worker.pid) is some(born) { found.extend(born) }
    visited += 1
  }

  found
}

fn read_again(processes: [Entry]) -> List<Entry> {
  processes.filter_map(process => {
    now = try read_process(process.worker.pid)
    if now.worker.id() == process.worker.id() { now } else { none }
  })
}

// Reads the counters of the `known` workers and their descendants.
//
// A parent that waits for a child gains the child's whole time. If that happened partway through
// a reading, the gain could land in a different window from the disappearance, and look like work.
// So a reading only counts if nobody vanished during it.
pub fn read_workers(known: [Worker], recorder: Pid) -> List<Entry> {
  var workers = family(list_processes(), known, recorder)
  loop {
    reading = read_again(workers)
    survivors = read_again(reading)
    if survivors.size == workers.size { return reading }
    workers = survivors
  }
}
