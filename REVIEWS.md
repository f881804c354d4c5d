# Reviews
The bugs in these two reviews are closed. Six were dealt with as the ticket "Five reports that mislead"
asks, and the owner kept the single figure for a range within 5%.

## 2027-01-08, after `--join`
I tried `record` on real processes; `--join` at its edges and against thinned recordings; files that
were cut short, doubled, linked or piped, or had CRLF or a byte order mark; a day of traffic; and
3,000 drawn servers with timers, bursts, pairs and sums. Nothing crashed or was slow, and I found no
fault in the joining itself.

### Bugs, worst first
The script at the end makes the files.

1. **An nginx log in whole seconds can give far too low a cost, with no warning.** The windows are
   of one second, and each sample is at .99 of a second.

       reqcost fit a.jsonl a.log --format '[$time_local] $request_uri $request_time' --mix /invoice=5

   - Right: the warning on whole seconds, which README.md promises. An invoice truly costs 100 ms, a
     search 5 ms, and the mix 0.84 cores.
   - Got: 18.4 ms (8.00 to 28.8), 7.31 ms (6.86 to 7.75) and 0.574 cores (0.538 to 0.610), with no
     warning or note. In like runs the warning came with samples at .5 and .94, but not at .96, .98,
     .999 or .0. So it depends on when `record` was started, and about one start in twenty loses it.
2. **One line with fractions, from long after the recording, removes that warning too.** A log gets
   such lines as soon as its owner takes the advice to log fractions.

       reqcost fit b.jsonl b.log
       echo 'search 1799362200.125 1799362200.130' >> b.log
       reqcost fit b.jsonl b.log

   - Right: the warning both times, since every request in the recording is still in whole seconds.
   - Got: no warning or note the second time, and 30.0 ms (19.5 to 40.4) for a 100 ms invoice.
3. **One long window makes kinds that vary get called steady, and lose their costs.** Two recordings
   of two minutes are in one file, an hour apart, as `record ... >> c.jsonl` would leave them. The log
   covers it all, and its three kinds arrive independently and at random.

       reqcost fit c.jsonl c.log --mix search=60

   - Right: a row for each kind (rule 4 in NOTES.md), and one figure of about 0.37 cores. Either
     recording by itself gives the three rows, with search at its true 2.0 ms.
   - Got: `(idle) + search`, "requests at a steady rate", and a range of 0.308 to 0.422 cores. Kinds
     wrongly shared a row in 10 of 12 such draws, and all three can join the idle one. So they did in
     7 of 12 with ten-minute recordings four hours apart.
4. **A mix that separates a shared row can get a single figure.** This is minor, as the interval
   still covers the range. Here each basket has one stock check.

       head -121 c.jsonl > d.jsonl
       sed 'p; s/^basket/stock/; t; d' c.log > d.log
       reqcost fit d.jsonl d.log --mix basket=11.5

   - Right, by NOTES.md: "a range, and no single figure".
   - Got: `0.311 cores (95% interval 0.305 to 0.318)`, with no note that the mix separates them.
     Tripling the baskets on a busier server did the same. The program means to do this when the
     range is within 5% of the load, but no page said so, so the owner may prefer to change the rule.

### For the owner to decide
README.md names all of these but the last. Each could hurt a user.
- **Taking the advice to `--join` can turn a right report into a wrong one, with no warning.** For ten
  minutes, each search (10 ms) and basket (20 ms) lasted 0.7 s and made a 1 ms sign-in check. The
  report gave them one row, and advised `--join`. `--join 20` left 30 windows, too few to find a sum.
  The check then read 11.0 ms (7.45 to 14.5) and search 0 (0 to 4.08). Dropping the check was
  predicted at 0.151 cores (0.0438 to 0.257), where the truth is 0.45. Should the report say when it
  has too few windows to judge rows?
- **Dropped lines give wrong costs with narrow intervals.** With every other line gone, a 2 ms search
  read 7.94 (6.59 to 9.29), with no note.
- **`SA_NOCLDWAIT` hides forked work.** Children that used 400 ms were recorded as 0, with no warning.
- **A helper that comes and goes every 20 seconds leaves `--join 20` no windows.** Without it, 570 of
  600 were used. The owner has since chosen to keep this.
- **One damaged line can exclude everything,** if it's where two logs were put together newest first.
- **A log that's there twice halves every cost,** with no warning, as overlapping copies would.

### The files
```python
import bisect, datetime, json, math, random
def date(t): return datetime.datetime.fromtimestamp(1799353200 + t, datetime.timezone.utc)
def make(name, edges, kinds, line, busy=lambda t: 1):
    rng, requests, work = random.Random(1), [], [0] * (len(edges) + 1)
    for kind, rate, cost in kinds:
        t = -20
        while (t := t + rng.expovariate(rate)) < edges[-1] + 20:
            if rng.random() > busy(t): continue
            requests.append((t + cost, cost, kind))
            for i in range(10): work[bisect.bisect(edges, t + cost * (i + .5) / 10)] += cost / 10
    with open(name + ".log", "w") as log:
        for request in sorted(requests): print(line(*request), file=log)
    with open(name + ".jsonl", "w") as out:
        for i, t in enumerate(edges):
            worker = dict(pid=9, started_ms=0, cpu_ms=int(100 * sum(work[:i + 1]) + 5 * t) * 10)
            sample = dict(at=date(t).isoformat(), uptime_ms=round(t * 1000), workers=[worker])
            print(json.dumps(sample), file=out)
def nginx(end, cost, kind): return f"[{date(end):%d/%b/%Y:%T %z}] /{kind} {cost:.3f}"
def plain(end, cost, kind): return f"{kind} {date(end - cost).isoformat()} {date(end).isoformat()}"
def whole(end, cost, kind): return f"{kind} {date(end - cost):%FT%TZ} {date(end):%FT%TZ}"
def rush(t): return .2 + .8 * math.sin(t / 60) ** 2
two = [("invoice", 3, .1), ("search", 100, .005)]
three = [("search", 30, .002), ("basket", 10, .008), ("invoice", 3, .04)]
make("a", [i + .99 for i in range(601)], two, nginx, rush)
make("b", [i + .2 for i in range(601)], two, whole, rush)
make("c", [*range(121), *range(3720, 3841)], three, plain)
```

## 2027-01-08, a second look
The code hasn't changed, so the bugs above still stand. I tried servers that queue or fork, both real
and made up; other shapes of sum; load tests; uneven costs; long connections; and extreme mixes.
I found no fault with time zones, a shuffled log, 200 MB of NULs or odd characters in rules. Nor did I
with `record` on an odd process name, 1,000 children, constant forking or an exec from a thread. A day
with 100 companions, or with two-hour requests, took under 3 seconds. Nothing crashed.

### Bugs, worst first
Each blames the wrong kind for the load, and did so in ten more draws out of ten. The script at the
end makes the files.

1. **A sign-in check that's logged as two kinds gets the blame for the requests that make it.** Each
   search (10 ms) and basket (20 ms) lasts 0.3 s, and makes one 1 ms check, by `cookie` or by `token`.

       reqcost fit e.jsonl e.log --mix cookie=0 --mix token=0

   - Right: one row and a range, since the checks always add up to the searches and baskets. With both
     checks renamed to one kind, they do share a row. The mix truly needs 0.40 cores. Rule 8 in NOTES.md
     speaks of adding up to just one kind, but this is the harm that it's for, and none of README.md's
     limits on sums mentions the case.
   - Got: 11.5 ms (10.6 to 12.5) for each check, 0 (0 to 1.01) for search, and 0.0877 cores (0.0595 to
     0.116), with no note. `--join 5` gives much the same costs.
2. **A kind that forks a helper is reported at half its rate and load.** Each invoice is drawn by a
   child that works for a second, and that its parent waits for. The traffic is even throughout.

       reqcost fit f.jsonl f.log --mix search=80

   - Right: invoices first, at the log's 0.55 a second and 0.55 cores, of 0.87 in all. The mix needs
     1.20 cores. SPEC.md has the windows excluded, but not the server's traffic understated.
   - Got: search first, invoices at 0.266 a second and 0.264 cores (0.264 to 0.265), a measured load of
     0.583, and a prediction of 0.909 cores (0.906 to 0.913). The 250 excluded windows are counted, but
     nothing says that they were the busy ones. The only note doubts the cost of each invoice, which is
     right, and advises `--join`. `--join 10` leaves no windows.
   - With a child of 0.45 s, the rate read 0.845 for 1.07, with no note at all. A real forking server,
     sampled by `record`, used 0.85 cores. Its unchanged mix was predicted at 0.580 (0.577 to 0.582).
3. **When requests queue for a busy worker, the wrong kind comes first, with no note.** One worker
   serves them in turn, and is 80% busy. A logged length includes the wait, as nginx's does.

       reqcost fit g.jsonl g.log --mix invoice=0

   - Right: invoices first (200 ms, 0.40 cores), then searches (5 ms, 0.24 cores), and 0.40 cores for
     the mix. Failing that, the advice to `--join`, since `--join 10` puts them in the right order.
   - Got: searches first, at 7.40 ms (5.97 to 8.83) and 0.356 cores, invoices at 151 ms (143 to 158) and
     0.302 cores, and 0.506 cores (0.486 to 0.526). A real server, sampled by `record`, read 7.32 and 152.
   - README.md warns of long requests, of work followed by a wait, and of a load that doesn't vary. Here
     every mean length is under half a window, the wait comes first, and the fit explains 84%.

### For the owner to decide
- **A few long connections can exclude every window of a complete log.** In `reqcost fit h.jsonl h.log`,
  1.3% of the lines are half-hour WebSockets, so the log's end reaches back over the whole recording, as
  NOTES.md says. Neither `--max-silence` nor a `-` rule helps, and the message doesn't give the reach.
  Deleting the lines, which README.md advises against, gives the right costs from all 600 windows.
- **The intervals miss far more than one time in twenty if a kind's cost is uneven.** In an hour of
  invoices that averaged 100 ms and never waited, with exponential costs, 24 of 40 intervals held the
  truth. With nine in ten at 20 ms and the rest at 820, none of 40 did, and they read about 80 ms. The
  note then says that the fit is poor, and suggests saturation or unlogged work.
- **A companion that comes most of the time gets the blame, as README.md allows for sums.** Baskets
  (20 ms) lasted 0.3 s, and 85% made a 1 ms stock check. The check read 11.8 ms (10.5 to 13.2), and a
  basket 10.2 (9.15 to 11.2), with no note.
- **Many light kinds soak up the idle load.** With 300 rare, nearly free paths, as nginx's log gives
  without `--kinds`, their rows had half the load, and 0.2 idle cores read 0 (0 to 0.195).

### The files
```python
import datetime, json, math, random
rng, T = random.Random(1), 1799353200
def arrivals(*kinds):
    found = []
    for kind, rate, cost in kinds:
        t = -20
        while (t := t + rng.expovariate(rate)) < 620: found.append((t, kind, cost))
    return sorted(found)
def make(name, requests, forked=None):  # A request is (end, start, kind, start of its work, cost).
    with open(name + ".log", "w") as log:
        for end, start, kind, _, _ in sorted(requests):
            print(f"{kind} {T + start:.3f} {T + end:.3f}", file=log)
    with open(name + ".jsonl", "w") as out:
        for t in range(601):
            cpu = {(9, -100): .005 * t}
            for i, (end, start, kind, at, cost) in enumerate(requests):
                who = (10 + i, start) if kind == forked and start <= t < end else (9, -100)
                cpu[who] = cpu.get(who, 0) + min(max(t - at, 0), cost)
            workers = [dict(pid=pid, started_ms=int(1000 * (100 + born)), cpu_ms=int(100 * used) * 10)
                       for (pid, born), used in cpu.items()]
            at = datetime.datetime.fromtimestamp(T + t, datetime.timezone.utc).isoformat()
            print(json.dumps(dict(at=at, uptime_ms=1000 * (100 + t), workers=workers)), file=out)
def prompt(found): return [(t + cost, t, kind, t, cost) for t, kind, cost in found]
pages = arrivals(("search", 20, .01), ("basket", 10, .02))
make("e", [(t + .3, t, kind, t, cost) for t, kind, cost in pages]
     + prompt((t, rng.choice(["cookie", "token"]), .001) for t, _, _ in pages))
make("f", prompt(arrivals(("search", 40, .008), ("invoice", .5, 1))), forked="invoice")
queue, free = [], -20
for t, kind, cost in arrivals(("search", 48, .005), ("basket", 8, .02), ("invoice", 2, .2)):
    free = max(t, free) + cost
    queue.append((free, t, kind, free - cost, cost))
make("g", queue)
make("h", prompt(arrivals(("search", 40, .002), ("invoice", 3, .04)))
     + [(t, t - 1800, kind, t, 0) for t, kind, _ in arrivals(("socket", .6, 0))])
```
