# Notes

## Rules that must always hold
1. Each request counts as exactly one request, across the windows that it spans and no others,
   unless a rule for kinds leaves it out.
2. No cost is negative, and nor is the idle baseline.
3. Kinds that always occur in the same proportion are reported together, and never given separate
   costs that the data can't support, even when window edges often fall between them.
4. Kinds that vary independently keep their own costs, even if a window is far longer than the rest.
5. An excluded window never affects a cost, or which kinds share a row, by its processor time or by
   its requests, even when windows are joined. This doesn't cover which windows get excluded.
6. Every window is either used or counted as excluded.
7. A predicted load never treats a kind that wasn't measured as free.
8. Kinds that always add up to another, or to several others, are never given separate costs that the
   data can't support, within the limits that README.md gives.
9. An access log gives the same report as a plain log of the same requests.
10. Each line that isn't blank or a comment counts once: under one kind, as left out, or as damaged.
11. Rules for kinds never change which windows are used.
12. Each recorded window is in exactly one joined window.
13. `--join 1` gives the same report as no `--join`.
14. The notes on busier excluded windows and long requests, and the warning on whole seconds, come
    exactly when README.md says.

## Other rules
- A gap in the log is a long silence, a damaged line or either end of the log.
- By default, a silence is a gap if it's over 20 times the mean spacing of the log's lines, and
  over 2 seconds. A silence is a time in which no request ends. The mean is over the recording, but is
  at most twice what it would be without the log's ends and its longest hundredth of spacings. With
  under three lines in the recording, 2 seconds is enough.
- A damaged line is a gap between the lines on each side of it. Blank lines and `#` lines are skipped.
- Each gap reaches back by the 99th percentile of the lengths of the requests that end during the
  recording, since lost requests began before it.
- Every process of the server's is a worker, even a short-lived helper that was sampled.
- A worker's exit excludes a window, and so does its parent's wait for it, if that comes later. A
  child that no sample saw is counted through the parent that waits for it.
- A window is also excluded if the clock was set by over 50 ms, a counter went backward, or an old
  process joined the server. One with several reasons is counted under just one.
- A joined window is excluded if any recorded window in it is. It's also judged by its first and last
  samples, so small settings of the clock add up. If those give no reason, it's counted under its
  recorded windows' reason. Of several, it gets the one that the summary lists first.
- `--join` takes any number that fits in 63 bits, and calls a larger one a wrong command line.
- Kinds keep a proportion after a delay if the difference that builds up between the running totals
  of their starts is under a twentieth of what chance would give, and one explains at least half of
  the other's ups and downs. Totals start afresh every 20 windows, and after an excluded or long one.
- They keep it window by window if they differ by under a fortieth of the variance that unrelated
  arrivals would have, or a tenth if there are too few windows for running totals.
- The median that a long window is judged by is that of the used windows, after any joining.
- A shared row's cost is for one of the rarest kind, with the others that go with it. That kind is
  named first, so an edge of the recording can turn `basket + stock` into `stock + basket`.
- A kind with a steady rate, such as a health check, is reported with the idle baseline.
- Kinds whose shares add up to other kinds' exactly, in every window, share a row however few the
  windows are.
- A sum isn't in proportion to one of its parts, however rare the others are.
- A mix keeps a sum if it's out by no more than the measured rates are, plus a hundredth of the
  proposed total on the side that has the busiest kind. If the shares add up exactly in every window,
  the mix has to be exact too.
- A shared row's load is the total of its kinds' loads, which needn't be equal.
- A kind's mean length is that of its requests that reach a used window, each taken whole. The same
  requests count toward the tenth that may be long.
- The note on busier excluded windows comes just before the one on long requests. Both name their
  kinds singly, in the table's order, and leave out those that weren't measured.
- A rate over the whole recording goes by the wall clock, even across a window in which that was set.
- The warning on whole seconds counts excluded windows too, and requests that a rule leaves out. A
  request that ends at the first or the last sample ends during the recording.
- A mix that separates things that share a row gets a range, or one figure if that is within 5%.
- A fit needs six more usable windows than there are kinds in them.
- `--for` is rounded up to a whole number of windows.
- A recording's last line may be incomplete. Any other bad line in it is an error.
- If a format has a field twice, the first is read. Names of fields are ASCII, and their case matters.
- The format alone decides which fields are read. A bad `$msec` makes a line damaged even if it has a
  good `$time_local`, and a malformed `$request` doesn't fall back on `$request_uri`.
- An access log's lines aren't trimmed, so a stray space at either end can make one damaged.
- A path or a kind is unprintable if it isn't UTF-8, or has a control character or a mark that
  changes the direction of text. What follows a path's `?` doesn't matter.
- A log whose lines all have a bad time or length is refused like one in which no line matches.
- Only a rule's `-` leaves a request out. Without `--kinds`, a kind or a path of `-` is like any other.
- A rule may give the kind `other`. Its requests count as matched, and share the unmatched ones' row.
- A rule that matches no request adds no kind, not even to the note on those that weren't measured.
- A `#` after a rule's first word is part of the rule, and doesn't start a comment.
- If every request is left out, the report has just the idle row.
- The exit code is 2 for a wrong command line, and 1 if the work can't be done.
