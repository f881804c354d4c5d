# reqcost

reqcost tells you which kinds of request are keeping a Linux server busy. It samples the server's
processor time, and compares that with the requests in its log. It then reports what one request of
each kind costs, how sure that figure is, and what load a different mix of traffic would bring.

## Try it
The folder example/ has 100 seconds of a made-up pharmacy. From the top of the checkout, build the
program, and ask what would happen with 30 searches a second:

    stet release -o out/reqcost
    out/reqcost fit example/samples.jsonl example/requests.log --mix search=30

It prints this report:

    Windows: 100 sampled, 100 used, 0 excluded
    Measured load: 0.247 cores. The requests explain 99.6% of its variance.

    kind            per second  ms each  95% interval   cores      95% interval
    invoice              0.761      151    149 to 154   0.115    0.113 to 0.117
    basket + stock        1.29     40.2  37.8 to 42.7  0.0519  0.0487 to 0.0550
    (idle)                                             0.0508  0.0460 to 0.0555
    search                6.08     4.76  4.05 to 5.47  0.0289  0.0246 to 0.0333

    * basket + stock: these always come in this proportion, so the cost is for the whole set.

    Proposed requests per second: invoice 0.761, basket 1.29, stock 1.29, search 30.0
    Predicted load: 0.361 cores (95% interval 0.343 to 0.378)

Here is how to read it:
- **A window** is the time between two samples. The first line says how many could be used.
- **A load is in cores.** One core is one second of processor time each second. If the requests
  explain under half of the load's variance, a note says that the fit is poor.
- **Each row** gives a kind's rate, the processor time of one request, and the load that those make.
  The heaviest comes first. Invoices are the rarest kind here, but they make nearly half the load.
- **Each interval** says how uncertain the figure before it is. The true costs in this example are
  150, 40 and 5 ms, and each is inside its interval.
- **`(idle)`** is the load that the server has with no requests.
- **`basket + stock`** is one row because each basket makes a stock check, so the data can't say
  what either costs by itself. Lines that begin with `*` are notes on such things.
- **The last two lines** answer `--mix`. Five times the searches would raise the load to 0.361
  cores.

## Measuring your own server
If the server's main process is `$PID`, record it while it handles ordinary traffic. Then fit the
recording to its log:

    out/reqcost record $PID --for 10m > samples.jsonl
    out/reqcost fit samples.jsonl requests.log

The log has a line for each request, with a one-word kind, a start and an end:

    search 1799353200.125 1799353200.131
    invoice 2027-01-07T20:00:00.200Z 2027-01-07T20:00:00.245Z

Times are Unix seconds or RFC 3339, by the same machine's clock, and should have fractions of a
second. Blank lines and `#` lines are skipped, and any other line that can't be read counts as
damaged. Give `-` to read the log from standard input. It can also be [nginx's
own](#reading-nginxs-log).

`record` follows the processes that you name and all their descendants. It takes a sample each
second (`--every`) until the time is up, the server exits or you press Ctrl-C. Record 100 windows or
more. They should be longer than requests, and the mix of traffic has to vary between them. Read the
[limits](#limits) before you rely on a report.

### Predicting a load
Repeat `--mix KIND=RATE` for each rate that you want to change. The other kinds keep their measured
rates. A mix that separates things that share a row gets a range, or one figure if that range is
within 5%.

### Excluded windows
A window is excluded if any of the server's processes disappears in it, a counter jumps, the clock
is set, or the log has a gap. A gap is a long silence, a damaged line or either end of the log. The
report counts the windows under each reason. If the server really does go quiet at times, raise
`--max-silence` to use those windows.

### Kinds that share a row
Two kinds share a row if their numbers keep a fixed proportion, either window by window or after
allowing for a delay. Requests may be slow, and a companion may start up to a window after its
request does. Kinds stay apart if they're unrelated, only share a rush hour, or come together just
some of the time. A kind with a steady rate, such as a health check, shares the idle row.

Kinds also share a row if they add up to another. If each search and each basket makes a sign-in
check, the data can't say what the check costs by itself. So the three share a row, such as
`basket + 2 search + 3 signin`. A mix that keeps the sum gets one figure, and one that breaks it
gets a range. Leaving the check out with a `-` rule charges its cost to the kinds that make it, and
they then get a row each.

The check may be logged as several kinds, as in `basket + 2 cookie + 3 token + 4 search`. A mix then
has to keep their total, and may divide it as it likes.

### Joining windows
`--join N` fits with windows N times as long as those that were recorded. Use it if the report says
that requests are long, or that the log is in whole seconds. It works with all the other options.

    out/reqcost fit samples.jsonl requests.log --join 20

Windows are joined N at a time from the first, and any that are left over go into the last. With
fewer than N, they make one. The whole report then goes by the joined windows, and begins like this:

    Windows: 30 joined from 600 sampled, 30 used, 0 excluded

### Several recordings in one file
`record ... >> samples.jsonl` adds a recording to a file, and leaves one long window between the
two. If the log covers that window, it's used for the costs and the rates.

## Reading nginx's log
`--format` reads an access log, and `--kinds` names the kinds by rules. Use either or both. nginx's
default log doesn't have a request's length, so add one that does to nginx.conf's `http` block:

    log_format timed '$remote_addr [$time_local] "$request" $status $msec $request_time';
    access_log /var/log/nginx/timed.log timed;

Put the rules in a file such as kinds.txt:

    # The first rule that matches wins.
    search   /search
    basket   POST /basket*
    basket   PUT /cart/*
    invoice  /item/*.pdf
    product  /item/*
    -        /health

Record the processes that do the work, which may be an application behind nginx. Then give the same
format to `fit`, in single quotes so that the shell leaves it alone:

    out/reqcost record $PID --for 10m > samples.jsonl
    out/reqcost fit samples.jsonl /var/log/nginx/timed.log --kinds kinds.txt \
      --format '$remote_addr [$time_local] "$request" $status $msec $request_time'

With `--kinds`, the report also says what the rules made of the log:

    Requests: 156 in the log, 142 matched, 2 left out, 12 unmatched
      left out: their cost falls on the other rows
      unmatched: /basket 4, (malformed) 3, /Search 2, /search/ 2, /zoo 1

### The format
`$name` or `${name}` is a field, and two can't touch. All other text has to match exactly, and so
does the whole line. A field stops at the first occurrence of the text that follows it, so put
quotes or brackets around one that has spaces. These are needed, and the rest are ignored:
- **The end** comes from `$msec`, or else `$time_iso8601`, or else `$time_local`. The last two are
  in whole seconds, so log `$msec` if you can.
- **The length** comes from `$request_time`.
- **The path** comes from `$request`, or else `$request_uri` with any `$request_method`. It stops
  before the first `?`, and isn't decoded. Without `--kinds`, it's the kind.

If `$request` isn't three words, or the path is empty or unprintable, the request has no method and
the path `(malformed)`. A line that doesn't match, or has a bad time or length, is damaged.

### The rules
Each line is `KIND PATTERN` or `KIND METHOD PATTERN`, and blank lines and `#` lines are skipped. A
pattern has to match the whole path. `*` stands for any characters, including none or slashes, and
all else matches exactly. In a plain log, the logged kind is the path, with any `?`, and there's no
method.
- A request that matches no rule has the kind `other`. The summary gives the five commonest paths of
  those, and its counts are for the whole log.
- The kind `-` leaves a request out of the fit, so its cost falls on the other rows. **Use that
  instead of deleting lines,** which can leave false gaps.
- Rows, notes, `--mix` and the number of windows that are needed all go by the new kinds.

## Limits
The tool has only the counters and the log to go by, so a report can be wrong in these ways. Most of
them bring no note.

### Limits of the recording
- **If a process ignores SIGCHLD, Linux throws away the time of its children as they end,** so
  requests that it forks for look nearly free. `record` warns of this. It can't see the same loss
  from `SA_NOCLDWAIT`, or from a helper that's orphaned before any sample sees it. It doesn't read a
  control group's counter, which would have that time.
- **If the excluded windows are the busy ones, the loads are too low,** as when a kind forks a
  helper. The report then gives each such kind's rate over the whole recording, to pass to `--mix`.
  It names a kind if that's over 1.1 times its measured rate, and the difference comes to over ten
  requests.

### Limits of the log
- **Times in whole seconds need windows of 20 seconds,** or the costs come out too low. The report
  warns of that if some requests end during the recording, those all start or all end on a whole
  second, and over half of the windows, after any joining, are shorter than 19.5 seconds.
- **A log that's there twice halves every cost,** since each line counts as a request. Check that
  any logs that you put together don't overlap.
- **Dropped lines go unnoticed** unless they leave a long silence. Many of them give wrong costs
  with narrow intervals.
- **A damaged line excludes all the time between its two neighbors,** so keep a log that has any in
  order.
- **A rare slow kind may read low near gaps,** since a gap reaches back by the length of all but the
  slowest 1% of requests. That reach and the default silence are judged from the whole recording, so
  slow requests in an excluded window can still get more windows excluded.
- **Long connections on over 1% of the lines can exclude every window.** With half-hour WebSockets,
  the gap at the log's end reaches back half an hour. Neither `--max-silence` nor a `-` rule helps,
  so in this case do delete their lines.

### Limits of the costs
- **A request that does its work and then waits reads low,** by an eighth if it lasts 0.75 of a
  window. The note on long requests names a kind if its mean length is over half a window, or if
  over a tenth of its requests are longer than that. Make windows ten times as long.
- **One long window can hide the note on long requests,** because half a window goes by the mean
  length of the used windows. If a file has several recordings, fitting each one alone shows the
  note.
- **Queues shift cost from heavy kinds to light ones,** since a logged length includes the wait.
  With one worker that was 80% busy, a 200 ms invoice read 151, and a 5 ms search 7.40. That got the
  note on long requests, but a milder queue shifts cost with no note. Longer windows help with both.
- **A kind with very uneven costs reads low, and its interval may miss.** With nine invoices in ten
  at 20 ms and the rest at 820, they read about 80 ms where the true mean was 100.
- **Hundreds of light kinds can soak up the idle load.** With 300 rare paths that were nearly free,
  0.2 idle cores read 0. Use `--kinds` to gather such paths into a few kinds.

### Limits of joined and long windows
- **Fewer windows make shared rows harder to judge.** The numbers of windows that are given below,
  for [pairs](#limits-of-pairs) and [sums](#limits-of-sums), are of joined ones. So 100 windows of
  20 seconds take 34 minutes to record. With around 20 windows, a few unrelated pairs in a hundred
  share a row, and about twice as many if the last window is much longer.
- **One excluded window excludes all that it's joined with,** even if it only lost a helper that
  came and went. A server whose workers often exit may have few joined windows left.
- **A window that's over twice the median is long,** and doesn't count toward the numbers of windows
  that are given below. It has no more say than any other in whether a kind is steady. Pairs and
  sums are found from the ordinary windows, and only their totals have to agree in the long ones.

### Limits of pairs
- **Record 100 windows or more.** With 40, a few pairs in a hundred are judged wrongly. With under
  20, a delay isn't allowed for at all.
- **Exclusions shorten what can be compared.** If every fifth window is excluded, a delayed pair is
  missed about one time in five. One or two windows between exclusions don't count toward the 20.
- **A companion that starts over a window later** may get its own row, and both costs may then be
  wrong. Use a longer `--every`, or `--join`.
- **Nearly always counts as always.** A companion that's missing under one time in twenty usually
  shares the row. One that's missing one time in ten may, unless you record for several minutes. In
  large bursts, so may a delayed one that comes only half the time.
- **Rare kinds** with a handful of requests can share a row by coincidence. With 60 windows, so does
  about one pair of busier kinds in 20,000.
- **Requests that come like clockwork,** as from a timer or a fixed-rate load test, have too few ups
  and downs to follow, so a delayed companion may get its own row. Vary the rate.

### Limits of sums
Kinds are a sum if their starts match those of other kinds, each taken a whole number of times. The
totals have to agree to a twentieth, and the ups and downs to 15% of the variance that chance would
give. Requests may be of any length. Other kinds keep their rows, and so does a check that a random
half of the requests make.
- **Record 100 used windows or more,** and 40 more than there are kinds. If there are more kinds
  than that, the rarest aren't considered. With under 43 windows, only an exact sum is found.
- **The check has to start within a tenth of a window** after its request, or the sum may be missed.
- **Nearly always counts as always.** Up to a twentieth of the checks may be missing, or come from
  elsewhere. With more, the kinds keep their rows, and their costs may be wrong if requests wait.
- **A rare kind may be left out of the sum** if it has only a dozen or so requests, or makes under a
  thousandth of the checks. Dropped lines make that likelier. Its own cost may then be wrong. With
  several kinds on each side, one that accounts for under five checks is left out.
- **A steady kind that makes the check brings the idle load into the row.** If it comes less than
  once a window, makes only a few of the checks in a hundred, or many windows are excluded, it may
  be left out, or the sum missed.
- **Pairs such as two of one kind for three of another** may hide a sum that they're part of. So may
  a check that's logged twice under one of its kinds, and once under another.
- **If every other window is excluded,** about one sum in 200 is missed in light or bursty traffic.
- **Several unrelated sums all share one row.** Its total is still right.

### Time and memory
These times were measured with a release build, in January 2027. The windows were of one second.

| Recording | Log | Time | Memory |
|-|-|-|-|
| A day | 2 million requests of 50 kinds | 0.8 seconds | 220 MB |
| A day | 2 million of nginx's lines, with 50 rules | 1.8 seconds | 250 MB |
| A day | 20 million requests of 500 kinds | 20 seconds | 2 GB |
| An hour | 1 million requests of 2,000 kinds | 32 seconds | 390 MB |

The time grows at least as the square of the number of kinds, so leave ids out of their names, as
`--kinds` can.

## What's proved
The proofs are about runs that finish, so they don't rule out a crash. They cover how windows,
requests and rows are counted. **That a cost or a prediction is near the truth is only tested,** and
so is whether a warning comes when it should.

**Windows**
- A recorded window is used unless a worker disappeared, the counters jumped, the clock was set or
  stood still, or it overlaps a gap in the log. In each of those cases it's excluded.
- A used window runs from its first sample to its last, and its processor time is what the workers'
  counters gained between those. Reading /proc and the recording is only tested.
- Each recorded window is in exactly one joined window, and joining by 1 changes no window.
- A joined window is excluded for the same reasons, and no others. Trouble with a worker, a counter
  or the clock counts whether it shows between the window's two ends or in any recorded window
  inside it. Which reason the window is counted under is only tested.
- The numbers of used and excluded windows add up to the number sampled, or the number after
  joining.

**The log**
- Each line that isn't blank or a comment counts once: as a request of one kind, as one that's left
  out, or as damaged. Reading the path, the method and the times from a line is only tested.
- `--format` accepts a line only if the whole line matches. Reading the format, where each field
  stops, and that a good line is accepted, are only tested.
- The first rule that matches decides a request's kind, or leaves it out if it gives `-`. Reading
  the rules, whether one matches, and passing its kind or `other` on to the log, are only tested.
- The numbers of matched, left-out and unmatched requests add up to the number in the log.
- Rules don't change a request's times, which lines are damaged, or where the gaps are, even if they
  leave requests out.
- The gaps are the long silences, the damaged lines and the log's two ends, and nothing else.
  They're excluded before the fit. How far a gap reaches back, and how long a silence is allowed,
  are only tested.

**What the fit sees**
- Each request that isn't left out counts as exactly one, shared among the windows by the time that
  it spent in each. Any share in an excluded window, or outside the recording, is set aside.
- The fit gets the used windows and no others. Each has its own length and processor time, and for
  each kind, the sum of its requests' shares there and the number that started there.
- A kind is measured exactly when it has a share in a used window. The rest are listed as
  unmeasured.
- A fit is never refused for too few windows if it has six more used ones than the log has kinds.

**Rows**
- Each measured kind is in exactly one row, and so is the idle baseline.
- Two kinds that are judged to keep a proportion share a row, and so do the kinds of a sum that's
  found.
- Kinds share a row only if they're judged to keep a proportion (directly or through other kinds),
  to be steady, to be in or go with a sum, or to have loads that the data can't separate.
- No fitted load is negative.

Those judgments, and finding the sums, are only tested. So it isn't proved that the right kinds
share a row.

**Predictions**
- A mix is refused exactly when it names a kind that wasn't measured. Reading it from the command
  line, which refuses a bad rate or a kind that's named twice, is only tested.
- A mix that keeps the proportions in every row gets one figure, in which each row's load grows or
  shrinks with its rate. The idle load stays as it is, so any kinds in its row have to stay too.
- For any other mix, the interval covers a low case and a high case. Each kind's proposed change is
  between the two, and neither goes beyond the least or the greatest change in its row.
- If a mix is judged to break a sum, the two cases scale each whole row by its least change and by
  its greatest. That judgment is only tested.
- The prediction is a range exactly when the two cases differ by over 5% of the high one.

## What's checked on every run
No reported cost, load or interval is negative, and each figure is inside its interval. No gap's
reach is negative.

## What's only tested
- The tests cover the parts named above, the measured rates, and the report's wording and figures.
  They also cover how the command joins the proved parts.
- An access log gives the same report as a plain log of the same requests. Drawn logs, with damage,
  silences and rules, compare the two. They also check that rules don't change what the summary says
  of windows, damage or whole seconds.
- `--join 1` gives the same report as no `--join`. Other numbers give the report of a recording with
  just the joined windows' samples, if nothing is hidden between those.
- The fit is the best nonnegative one. Drawn servers with multiples, sums and steady kinds compare
  each row and each prediction with the true load.
- A kind's mean length, which is used in judging rows, leaves out requests that reach no used
  window. Drawn runs also check that a whole report ignores what happens in excluded windows, short
  of the note that those were busier.
- The notes on busier excluded windows and long requests, and the warning on whole seconds, come
  exactly when their rules say. Drawn runs compare each with a plain count, at its thresholds too.
- The right kinds are found to keep a proportion or add up to another. The tests draw light, heavy,
  bursty and rush-hour traffic, with delays and long windows. They also check that the counts behind
  a sum ignore excluded windows.
- About 95% of the intervals hold the truth in simulations, and nearer 90% if traffic and background
  work both drift. They can't allow for unlogged work that follows the traffic, or for a saturated
  server, whose load doesn't vary. Nor do they allow for a request that does its work and then
  waits.
- A fit is refused exactly when the used windows are too few for the kinds in them.

## Changing the program
Start at `fit` in src/main.stet. It reads the inputs, excludes the gaps, lines up the used windows
(observations.stet), and fits them (model.stet). Then cautions.stet decides which warnings are due,
and report.stet words the results.

Each module's tests are beside it. The tests of whole commands are in src/end_to_end/, in a file for
each subject, and src/main.tests says which helper to use. The scripts in test/ try the built
program on real processes and large logs. A change has to pass both of these:

    stet prove --thorough
    stet test --thorough --scripts
