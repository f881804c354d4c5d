// Helpers that several modules' tests share.

// The text of /proc/PID/stat for a process that has used `ticks` of user time.
pub fn stat_text(pid: Int, parent: Int, ticks: Int, started: Int = 0, state: Str = "S") -> Text {
  "{pid} (server) {state} {parent} 1 1 0 -1 0 0 0 0 0 {ticks} 0 0 0 20 0 1 0 {started} 0 0\n"
}
