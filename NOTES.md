# Notes

## Rules that must always hold
1. Each line that isn't blank or a comment counts once: as damaged, as left out by a rule for kinds,
   or as exactly one request of one kind, across the windows that it spans and no others.
2. Each recorded window is in exactly one joined window, and every window is either used or counted
   as excluded. Rules for kinds never change which are used.
3. An excluded window never affects a cost, or which kinds share a row, by its processor time or by
   its requests, even when windows are joined. This doesn't cover which windows get excluded.
4. No cost is negative, and nor is the idle baseline.
5. Kinds that always keep a proportion, even across window edges, or that always add up to one or
   several others, are reported together. They're never given separate costs that the data can't
   support, within the limits that README.md gives.
6. Kinds that vary independently keep their own costs, even if a window is far longer than the rest.
7. A predicted load never treats a kind that wasn't measured as free.
8. An access log gives the same report as a plain log of the same requests.
9. The notes on busier excluded windows and long requests, and the warning on whole seconds, come
   exactly when README.md says.

## Other rules

### Commands
- The exit code is 2 for a wrong command line, such as a `--join` that doesn't fit in 63 bits. It's
  1 if the work can't be done.
- `--for` is rounded up to a whole number of windows.
- A recording's last line may be incomplete. Any other bad line in it is an error.
- A fit needs six more usable windows than there are kinds in them.

### Excluded windows
- A silence is a time in which no request ends. By default, it's a gap if it's over 20 times the
  mean spacing of the log's lines, and over 2 seconds. The mean is over the recording, but is at
  most twice what it would be without the log's ends and its longest hundredth of spacings. With
  under three lines in the recording, 2 seconds is enough.
- A gap's reach and the warning on whole seconds both go by the requests that end during the
  recording. Those include any that end at its first or last sample, and any that a rule leaves out.
- A process's exit excludes a window, and so does its parent's wait for it, if that comes later. A
  child that no sample saw is counted through the parent that waits for it.
- The clock counts as set if it moved by over 50 ms. The counters jump if one goes backward, or an
  old process joins the server.
- A window with several reasons is counted under just one. A joined window is first judged by its
  two ends, so small settings of the clock add up. If those give no reason, it gets whichever of its
  recorded windows' reasons the summary lists first.

### Rows and mixes
- Kinds keep a proportion after a delay if the difference that builds up between the running totals
  of their starts is under a twentieth of what chance would give, and one explains at least half of
  the other's ups and downs. Totals start afresh every 20 windows, and after an excluded or long
  one.
- They keep it window by window if they differ by under a fortieth of the variance that unrelated
  arrivals would have, or a tenth if there are too few windows for running totals.
- The median that a long window is judged by is that of the used windows, after any joining.
- A shared row's load is the total of its kinds' loads, which needn't be equal. Its cost is for one
  of the rarest kind, with the others that go with it. That kind is named first, so an edge of the
  recording can turn `basket + stock` into `stock + basket`.
- A sum isn't in proportion to one of its parts, however rare the others are.
- A mix keeps a sum if it's out by no more than the measured rates are, plus a hundredth of the
  proposed total on the side that has the busiest kind.
- Kinds whose shares add up to other kinds' exactly, in every window, share a row however few the
  windows are. A mix then has to keep their sum exactly too.

### Notes in a report
- A kind's mean length is that of its requests that reach a used window, each taken whole. The same
  requests count toward the tenth that may be long.
- The note on busier excluded windows comes just before the one on long requests. Both name their
  kinds singly, in the table's order, and leave out those that weren't measured.
- A rate over the whole recording goes by the wall clock, even across a window in which that was
  set.
- The warning on whole seconds counts excluded windows too.

### Access logs and rules for kinds
- If a format has a field twice, the first is read. Names of fields are ASCII, and their case
  matters.
- The format alone decides which fields are read. A bad `$msec` makes a line damaged even if it has
  a good `$time_local`, and a malformed `$request` doesn't fall back on `$request_uri`.
- An access log's lines aren't trimmed, so a stray space at either end can make one damaged.
- A log is refused if no line matches its form with a good time and length.
- A path or a kind is unprintable if it isn't UTF-8, or has a control character or a mark that
  changes the direction of text. What follows a path's `?` doesn't matter.
- Only a rule's `-` leaves a request out. Without `--kinds`, a kind or a path of `-` is like any
  other. If every request is left out, the report has just the idle row.
- A rule may give the kind `other`. Its requests count as matched, and share the unmatched ones'
  row.
- A rule that matches no request adds no kind, not even to the note on those that weren't measured.
- A `#` after a rule's first word is part of the rule, and doesn't start a comment.
