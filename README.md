# reqcost

Works out the processor cost of each kind of request that a Linux server handles. It samples the
server's counters in /proc, and fits them to the requests in its log, with an idle baseline.

Build it with `stet release -o out/reqcost`. Then, if the server's main process is `$PID`:

    out/reqcost record $PID --for 10m > samples.jsonl
    out/reqcost fit samples.jsonl requests.log --mix search=200

`record` follows the processes that you name and all their descendants. It takes a sample each
second (`--every`) until the time is up, the server exits or you press Ctrl-C. Windows should be
longer than requests, and the mix of traffic has to vary between them. If they turn out too short,
[join them](#joining-windows) instead of recording again.

**If a process ignores SIGCHLD, Linux throws away the time of its children as they end,** so requests
that it forks for look nearly free. `record` warns of this. It can't see the same loss from
`SA_NOCLDWAIT`, or from a helper that's orphaned before any sample sees it. It doesn't read a control
group's counter, which would have that time.

The log has a line for each request, with a one-word kind, a start and an end. Times are Unix seconds
or RFC 3339, by the same machine's clock. Give `-` to read it from standard input. Times in whole
seconds need windows of 20 seconds, or the costs come out too low. The report warns of that if some
requests end during the recording, those all start or all end on a whole second, and over half of the
windows, after any joining, are shorter than 19.5 seconds.
The log can also be [nginx's own](#reading-nginxs-log).

    search 1799353200.125 1799353200.131
    invoice 2027-01-07T20:00:00.200Z 2027-01-07T20:00:00.245Z

This report is for the server in test/live.py, whose true costs are 30, 2 and 6 + 2 ms. A load of one
core is one second of processor time each second.

    Windows: 96 sampled, 79 used, 17 excluded
      a worker disappeared: 2
      a gap in the log: 15 (its two ends, a damaged line or a silence over 2s)
    Measured load: 0.586 cores. The requests explain 97.9% of its variance.

    kind            per second  ms each  95% interval   cores    95% interval
    invoice               8.80     29.9  28.0 to 31.8   0.263  0.246 to 0.280
    search                77.5     2.02  1.92 to 2.13   0.157  0.149 to 0.165
    basket + stock        19.7     7.78  7.23 to 8.34   0.154  0.143 to 0.165
    (idle)                                             0.0126     0 to 0.0452

    * basket + stock: these always come in this proportion, so the cost is for the whole set.

    Proposed requests per second: invoice 8.80, search 200, basket 19.7, stock 19.7
    Predicted load: 0.834 cores (95% interval 0.819 to 0.850)

Repeat `--mix KIND=RATE` for each rate that you want to change. **The other kinds keep their measured
rates.** A mix that separates kinds that share a row gets a range, or one figure if that range is
within 5%. If the server really does go quiet at times, raise `--max-silence` to use those windows.

A window is excluded if any of the server's processes disappears in it, or if the log has a gap. A
gap is a long silence, a damaged line or either end of the log. **A few dropped lines go unnoticed.**
A damaged line excludes all the time between its two neighbors, so keep a log that has any in order.

A gap reaches back by the length of all but the slowest 1% of requests, so **a rare slow kind may
read low near gaps.** That reach and the default silence are judged from the whole recording, so
slow requests in an excluded window can still get more windows excluded.

**If the excluded windows are the busy ones, the loads are too low,** as when a kind forks a helper.
The report then gives each such kind's rate over the whole recording, to pass to `--mix`. It names a
kind if that's over 1.1 times its measured rate, and the difference comes to over ten requests.

**A request that does its work and then waits reads low,** by an eighth if it lasts 0.75 of a window.
The report names a kind if its mean length is over half a window, or if over a tenth of its requests
are longer than that. Make windows ten times as long. Half a window goes by the mean length of the used
windows, so one long window can hide this note. Fitting each recording alone shows it.

**Queues shift cost from heavy kinds to light ones,** since a logged length includes the wait. With
one worker that was 80% busy, a 200 ms invoice read 151, and a 5 ms search 7.40. That got the note on
long requests, but **a milder queue shifts cost with no note.** Longer windows help with both.

## Joining windows
`--join N` fits with windows N times as long as those that were recorded. Use it if the report says
that requests are long, or that the log is in whole seconds. It works with all the other options.

    out/reqcost fit samples.jsonl requests.log --join 20

Windows are joined N at a time from the first, and any that are left over go into the last. With
fewer than N, they make one. The whole report then goes by the joined windows, and begins like this:

    Windows: 30 joined from 600 sampled, 30 used, 0 excluded

- **Fewer windows make shared rows harder to judge.** The numbers of windows that are given below,
  for [pairs](#kinds-that-share-a-row) and [sums](#kinds-that-add-up-to-another), are of joined ones.
  So 100 windows of 20 seconds take 34 minutes to record. With around 20 windows, a few unrelated
  pairs in a hundred share a row, and about twice as many if the last window is much longer.
- **One excluded window excludes all that it's joined with,** even if it only lost a helper that
  came and went. A server whose workers often exit may have few joined windows left.

## Several recordings in one file
`record ... >> samples.jsonl` leaves one long window between two recordings. If the log covers it,
it's used for the costs and the rates. But it has no more say than any other window in whether a kind
is steady. Pairs and sums are found from the ordinary windows, and only their totals have to agree in
the long ones. A window is long if it's over twice the median, and it then doesn't count toward the
numbers of windows that are given below.

## Reading nginx's log
`--format` reads an access log, and `--kinds` names the kinds by rules. Use either or both. nginx's
default log doesn't have a request's length, so add one that does to nginx.conf's `http` block:

    log_format timed '$remote_addr [$time_local] "$request" $status $msec $request_time';
    access_log /var/log/nginx/timed.log timed;

Put the rules in a file such as kinds.txt:

    # The first rule that matches wins.
    search   /search
    basket   POST /basket*
    basket   PUT /cart/*
    invoice  /item/*.pdf
    product  /item/*
    -        /health

Record the processes that do the work, which may be an application behind nginx. Then give the same
format to `fit`, in single quotes so that the shell leaves it alone:

    out/reqcost record $PID --for 10m > samples.jsonl
    out/reqcost fit samples.jsonl /var/log/nginx/timed.log --kinds kinds.txt \
      --format '$remote_addr [$time_local] "$request" $status $msec $request_time'

This report is from a short, made-up recording:

    Windows: 50 sampled, 50 used, 0 excluded
    Requests: 156 in the log, 142 matched, 2 left out, 12 unmatched
      left out: their cost falls on the other rows
      unmatched: /basket 4, (malformed) 3, /Search 2, /search/ 2, /zoo 1
    Measured load: 0.132 cores. The requests explain 99.9% of its variance.

    kind     per second  ms each  95% interval    cores        95% interval
    (idle)                                       0.0510    0.0477 to 0.0543
    invoice       0.300      120    118 to 122   0.0360    0.0355 to 0.0366
    product       0.800     19.7  18.3 to 21.1   0.0157    0.0146 to 0.0169
    basket        0.500     29.5  28.2 to 30.7   0.0147    0.0141 to 0.0153
    search         1.20     10.0  9.07 to 11.0   0.0120    0.0109 to 0.0132
    other         0.240     9.49  8.52 to 10.5  0.00228  0.00204 to 0.00251

**The format.** `$name` or `${name}` is a field, and two can't touch. All other text has to match
exactly, and so does the whole line. A field stops at the first occurrence of the text that follows
it, so put quotes or brackets around one that has spaces. These are needed, and the rest are ignored:
- **An end,** from `$msec`, or else `$time_iso8601`, or else `$time_local`. The last two are in whole
  seconds, so log `$msec` if you can.
- **A length,** from `$request_time`.
- **A path,** from `$request`, or else `$request_uri` with any `$request_method`. It stops before the
  first `?`, and isn't decoded. Without `--kinds`, it's the kind.

If `$request` isn't three words, or the path is empty or unprintable, the request has no method and
the path `(malformed)`. A line that doesn't match, or has a bad time or length, is damaged.

**The rules.** Each line is `KIND PATTERN` or `KIND METHOD PATTERN`, and blank lines and `#` lines are
skipped. A pattern has to match the whole path. `*` stands for any characters, including none or
slashes, and all else matches exactly. In a plain log, the logged kind is the path, with any `?`, and
there's no method.
- A request that matches no rule has the kind `other`. The summary gives the five commonest paths of
  those, and its counts are for the whole log.
- The kind `-` leaves a request out of the fit, so its cost falls on the other rows. **Use that
  instead of deleting lines,** which can leave false gaps.
- Rows, notes, `--mix` and the number of windows that are needed all go by the new kinds.

## Kinds that share a row
Two kinds share a row if their numbers keep a fixed proportion, either window by window or after
allowing for a delay. Requests may be slow, and a companion may start up to a window after its
request does. Kinds stay apart if they're unrelated, only share a rush hour, or come together just
some of the time. The tool has only the counts to go by, so there are limits:
- **Record 100 windows or more.** With 40, a few pairs in a hundred are judged wrongly. With under
  20, a delay isn't allowed for at all.
- **Exclusions shorten what can be compared.** If every fifth window is excluded, a delayed pair is
  missed about one time in five. One or two windows between exclusions don't count toward the 20.
- **A companion that starts over a window later** may get its own row, and both costs may then be
  wrong. Use a longer `--every`, or `--join`.
- **Nearly always counts as always.** A companion that's missing under one time in twenty usually
  shares the row. One that's missing one time in ten may, unless you record for several minutes. In
  large bursts, so may a delayed one that comes only half the time.
- **Rare kinds** with a handful of requests can share a row by coincidence. With 60 windows, so does
  about one pair of busier kinds in 20,000.
- **Requests that come like clockwork,** as from a timer or a fixed-rate load test, have too few ups
  and downs to follow, so a delayed companion may get its own row. Vary the rate.

## Kinds that add up to another
If each search and each basket makes a sign-in check, the data can't say what the check costs by
itself. So the three share a row, such as `basket + 2 search + 3 signin`. A mix that keeps the sum
gets one figure, and one that breaks it gets a range. **Leaving the check out with a `-` rule
charges its cost to the kinds that make it,** and they then get a row each.

The check may be logged as several kinds, as in `basket + 2 cookie + 3 token + 4 search`. A mix then
has to keep their total, and may divide it as it likes.

Kinds are a sum if their starts match those of other kinds, each taken a whole number of times. The
totals have to agree to a twentieth, and the ups and downs to 15% of the variance that chance would
give. Requests may be of any length. Other kinds keep their rows, and so does a check that a random
half of the requests make. These are the limits:
- **Record 100 used windows or more,** and 40 more than there are kinds. If there are more kinds than
  that, the rarest aren't considered. With under 43 windows, only an exact sum is found.
- **The check has to start within a tenth of a window** after its request, or the sum may be missed.
- **Nearly always counts as always.** Up to a twentieth of the checks may be missing, or come from
  elsewhere. With more, the kinds keep their rows, and their costs may be wrong if requests wait.
- **A rare kind may be left out of the sum** if it has only a dozen or so requests, or makes under a
  thousandth of the checks. Dropped lines make that likelier. Its own cost may then be wrong. With
  several kinds on each side, one that accounts for under five checks is left out.
- **A steady kind that makes the check brings the idle load into the row.** If it comes less than once
  a window, makes only a few of the checks in a hundred, or many windows are excluded, it may be left
  out, or the sum missed.
- **Pairs such as two of one kind for three of another** may hide a sum that they're part of. So may
  a check that's logged twice under one of its kinds, and once under another.
- **If every other window is excluded,** about one sum in 200 is missed in light or bursty traffic.
- **Several unrelated sums all share one row.** Its total is still right.

## What's proved
The proofs are about runs that finish, so they don't rule out a crash. They cover how windows,
requests and rows are counted. **That a cost or a prediction is near the truth is only tested,** and
so is whether a warning comes when it should.

**Windows**
- A recorded window is used unless a worker disappeared, the counters jumped, the clock was set or
  stood still, or it overlaps a gap in the log. In each of those cases it's excluded.
- A used window runs from its first sample to its last, and its processor time is what the workers'
  counters gained between those. Reading /proc and the recording is only tested.
- Each recorded window is in exactly one joined window, and joining by 1 changes no window.
- A joined window is excluded for the same reasons, and no others. Trouble with a worker, a counter
  or the clock counts whether it shows between the window's two ends or in any recorded window inside
  it. Which reason the window is counted under is only tested.
- The numbers of used and excluded windows add up to the number sampled, or the number after joining.

**The log**
- Each line that isn't blank or a comment counts once: as a request of one kind, as one that's left
  out, or as damaged. Reading the path, the method and the times from a line is only tested.
- `--format` accepts a line only if the whole line matches. Reading the format, where each field
  stops, and that a good line is accepted, are only tested.
- The first rule that matches decides a request's kind, or leaves it out if it gives `-`. Reading the
  rules, whether one matches, and passing its kind or `other` on to the log, are only tested.
- The numbers of matched, left-out and unmatched requests add up to the number in the log.
- Rules don't change a request's times, which lines are damaged, or where the gaps are, even if they
  leave requests out.
- The gaps are the long silences, the damaged lines and the log's two ends, and nothing else. They're
  excluded before the fit. How far a gap reaches back, and how long a silence is allowed, are only
  tested.

**What the fit sees**
- Each request that isn't left out counts as exactly one, shared among the windows by the time that
  it spent in each. Any share in an excluded window, or outside the recording, is set aside.
- The fit gets the used windows and no others. Each has its own length and processor time, and for
  each kind, the sum of its requests' shares there and the number that started there.
- A kind is measured exactly when it has a share in a used window. The rest are listed as unmeasured.
- A fit is never refused for too few windows if it has six more used ones than the log has kinds.

**Rows**
- Each measured kind is in exactly one row, and so is the idle baseline.
- Two kinds that are judged to keep a proportion share a row, and so do the kinds of a sum that's
  found.
- Kinds share a row only if they're judged to keep a proportion (directly or through other kinds), to
  be steady, to be in or go with a sum, or to have loads that the data can't separate.
- No fitted load is negative.

Those judgments, and finding the sums, are only tested. So it isn't proved that the right kinds share
a row.

**Predictions**
- A mix is refused exactly when it names a kind that wasn't measured. Reading it from the command
  line, which refuses a bad rate or a kind that's named twice, is only tested.
- A mix that keeps the proportions in every row gets one figure, in which each row's load grows or
  shrinks with its rate. The idle load stays as it is, so any kinds in its row have to stay too.
- For any other mix, the interval covers a low case and a high case. Each kind's proposed change is
  between the two, and neither goes beyond the least or the greatest change in its row.
- If a mix is judged to break a sum, the two cases scale each whole row by its least change and by its
  greatest. That judgment is only tested.
- The prediction is a range exactly when the two cases differ by over 5% of the high one.

## What's checked on every run
No reported cost, load or interval is negative, and each figure is inside its interval. No gap's
reach is negative.

## What's only tested
- The parts named above, the measured rates, and the report's wording and figures.
- How the command joins the proved parts, beyond excluding the gaps before the fit.
- That an access log gives the same report as a plain log of the same requests. Drawn logs, with
  damage, silences and rules, compare the two. They also check that rules don't change what the
  summary says of windows, damage or whole seconds.
- That `--join 1` gives the same report as no `--join`, and that other numbers give the report of a
  recording with just the joined windows' samples, if nothing is hidden between those.
- That the fit is the best nonnegative one. Drawn servers with multiples, sums and steady kinds
  compare each row and each prediction with the true load.
- That a kind's mean length, which is used in judging rows, leaves out requests that reach no used
  window. Drawn runs also check that a whole report ignores what happens in excluded windows, short
  of the note that those were busier.
- That the notes on busier excluded windows and long requests, and the warning on whole seconds, come
  exactly when their rules say. Drawn runs compare each with a plain count, at its thresholds too.
- Which kinds keep a proportion or add up to another. The tests draw light, heavy, bursty and
  rush-hour traffic, with delays and long windows. They also check that the counts behind a sum ignore
  excluded windows.
- The intervals. In simulations about 95% hold the truth, and nearer 90% if traffic and background
  work both drift. They can't allow for unlogged work that follows the traffic, or for a saturated
  server, whose load doesn't vary. Nor do they allow for a request that does its work and then waits.
- That a fit is refused exactly when the used windows are too few for the kinds in them.

A day of one-second windows with 2 million requests of 50 kinds is fitted in under a second. With
20 million of 500 kinds, it takes about 40 seconds and 2 GB. The time grows at least as the square
of the number of kinds, so an hour with 2,000 takes about a minute. Leave ids out of their names,
as `--kinds` can. A day of nginx's log, with 2 million lines and 50 rules, takes about 3 seconds.
