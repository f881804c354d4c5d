// Readings of a server's counters. A recording is a file with one on each line, as JSON.
import json { Json }
import time

pub type Pid = Int where it > 0

// One of the server's processes, with all its threads.
pub data Worker {
  pid: Pid,
  started: time.Milliseconds,  // This counts from boot.
  cpu: time.Milliseconds,      // User and system time, with that of the children it has waited for.
  is_zombie: Bool = false,     // It has exited, and its parent hasn't yet waited for it.
} where started >= 0s, cpu >= 0s

Worker is Json {
  started as "started_ms"
  cpu as "cpu_ms"
  is_zombie as "zombie"
}

// Linux reuses pids, so it takes the start time too to name one process.
pub data WorkerId { pid: Pid, started: Duration }

pub fn Worker.id(self) -> WorkerId { WorkerId { pid: @pid, started: @started } }

// `at` is on the wall clock, as the log's times are. `uptime` shows whether that clock was set.
pub data Sample { at: Moment, uptime: time.Milliseconds, workers: List<Worker> }

Sample is Json {
  is_saved = true
  uptime as "uptime_ms"
}

pub fn Sample.line(self) -> Text { json.encode(self) + "\n" }
