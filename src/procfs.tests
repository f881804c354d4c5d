import system { FakeDisk }
import ./fixtures { stat_text }

with Fs, Disk, FileInfo, FileControl = FakeDisk.new()

fn spawn(pid: Int, parent: Int, ticks: Int = 0, started: Int = 0, state: Str = "S") {
  io.make_folders("/proc/{pid}")
  io.save("/proc/{pid}/stat", stat_text(pid, parent, ticks, started, state))
}

fn followed(pids: [Pid]) -> List<Pid> {
  known = pids.map(pid => Worker { pid, started: 0s, cpu: 0s })
  read_workers(known, recorder: 99).map(process => process.worker.pid)
}

test "adds up user, system and children's time, whatever the program is called" {
  stat = "7 (a) R (b\n) S 3 1 1 0 -1 0 0 0 0 0 1 20 300 4000 20 0 8 0 55 0 0 0 0 0 0 0 0 0 0 0\n"
  expect parse_stat(7, stat)
    == Entry { parent: 3, worker: Worker { pid: 7, started: 550ms, cpu: 43_210ms } }
  expect parse_stat(7, each("", "7 (a)", "7 (a) S 3 1")) is none
}

test "a process whose first thread has exited is a zombie only if it has no others" {
  zombie = stat_text(7, 1, 0, state: "Z")
  expect parse_stat(7, zombie)?.worker.is_zombie == true
  expect parse_stat(7, zombie.replace("20 0 1", "20 0 4"))?.worker.is_zombie == false
}

test "follows descendants, and leaves out strangers and the recorder" {
  for (pid, parent) in [(1, 0), (10, 1), (11, 10), (5, 11), (20, 1), (99, 10)] {
    spawn(pid, parent)
  }

  expect followed([10]) == [10, 11, 5]
  expect followed([11, 10]) == [10, 11, 5]
}

test "keeps an orphan, and doesn't follow a stranger that reuses a pid" {
  spawn(10, parent: 1, started: 500)
  spawn(11, parent: 1)
  expect followed([10, 11]) == [11]
}

test "a process that's hidden or being reaped is gone" {
  spawn(10, parent: 1)
  spawn(11, parent: 10, state: "X")
  spawn(12, parent: 10)
  Fs.denied = ["/proc/12/stat"]
  expect followed([10, 11, 12]) == [10]
}

test "a parent is read again if its child vanishes partway through a reading" {
  spawn(10, parent: 1, ticks: 105)
  io.make_folders("/proc/11")

  // The scan sees both, and the reading sees the parent just before it waits for the child.
  for stat in [stat_text(10, 1, 5), stat_text(11, 10, 100), stat_text(10, 1, 5)] {
    Fs.read.answer_next(:ok(copy stat.bytes))
  }

  parent = Worker { pid: 10, started: 0s, cpu: 0s }
  expect read_workers([parent], recorder: 99).map(process => process.worker)
    == [Worker { ..parent, cpu: 1050ms }]
}

test "a stranger that takes a worker's pid just after the scan isn't read as that worker" {
  spawn(10, parent: 1, started: 500)
  Fs.read.answer_next(:ok(copy stat_text(10, 1, 5).bytes))
  expect followed([10]) == []
}

test "a process that can't be read is an error, and not a disappearance" {
  spawn(10, parent: 1)
  Fs.read.answer_next(:failed(:busy))
  expect followed([10]) fails io.Error { reason: :busy, .. }

  io.save("/proc/10/stat", "10 (server)")
  expect followed([10]) fails UnreadableStat { pid: 10 }
}
