# Notes

## Open questions
- **What is a gap in the log?** A log of kinds and times can't say that lines are missing. I take
  a gap to be an unusually long silence, a damaged line, or the time before the first line or after
  the last. So a real lull may be excluded, and a few lines that a busy logger dropped go unnoticed.
- **Is every process a worker?** I take any process of the server's to be one. So if invoices start
  a helper that lives long enough to be sampled, the window in which it ends is excluded.

## Rules that must always hold
1. Each request counts as exactly one request, across the windows that it spans and no others.
2. No cost is negative, and nor is the idle baseline.
3. Kinds that always occur in the same proportion are reported together, and never given separate
   costs that the data can't support.
4. A window in which a worker disappeared, or the log has a gap, never affects a cost.
5. Every window is either used or counted as excluded.
6. A predicted load never treats a kind that wasn't measured as free.

## Other rules
- By default, a silence is a gap if it's over 20 times the mean spacing of the log's lines, and
  over 2 seconds. A silence is a time in which no request ends.
- A damaged line is a gap between the lines on each side of it. Blank lines and `#` lines are skipped.
- Each gap reaches back by the 99th percentile of the requests' lengths, since lost requests began
  before it.
- A worker's exit excludes a window, and so does its parent's wait for it, if that comes later. A
  child that no sample saw is counted through the parent that waits for it.
- A window is also excluded if the clock was set by over 50 ms, a counter went backward, or an old
  process joined the server. One with several reasons is counted under just one.
- Kinds count as in proportion if they differ by under a tenth of the variance that unrelated
  arrivals would have. Their cost is for one of the rarest kind, with the others that go with it.
- A kind with a steady rate, such as a health check, is reported with the idle baseline.
- Kinds that always add up to other kinds share a row too.
- A mix that separates things that share a row gets a range, and no single figure.
- A fit needs six more usable windows than the recording has kinds.
- A recording's last line may be incomplete. Any other bad line in it is an error.
- The exit code is 2 for a wrong command line, and 1 if the work can't be done.
