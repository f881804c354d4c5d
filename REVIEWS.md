# Reviews

## 2027-01-08, after `--join`
I tried `record` on real processes; `--join` at its edges and against thinned recordings; files that
were cut short, doubled, linked or piped, or had CRLF or a byte order mark; a day of traffic; and
3,000 drawn servers with timers, bursts, pairs and sums. Nothing crashed or was slow, and I found no
fault in the joining itself.

### Bugs, worst first
The script at the end makes the files.

1. **An nginx log in whole seconds can give far too low a cost, with no warning.** The windows are
   of one second, and each sample is at .99 of a second.

       reqcost fit a.jsonl a.log --format '[$time_local] $request_uri $request_time' --mix /invoice=5

   - Right: the warning on whole seconds, which README.md promises. An invoice truly costs 100 ms, a
     search 5 ms, and the mix 0.84 cores.
   - Got: 18.4 ms (8.00 to 28.8), 7.31 ms (6.86 to 7.75) and 0.574 cores (0.538 to 0.610), with no
     warning or note. In like runs the warning came with samples at .5 and .94, but not at .96, .98,
     .999 or .0. So it depends on when `record` was started, and about one start in twenty loses it.
2. **One line with fractions, from long after the recording, removes that warning too.** A log gets
   such lines as soon as its owner takes the advice to log fractions.

       reqcost fit b.jsonl b.log
       echo 'search 1799362200.125 1799362200.130' >> b.log
       reqcost fit b.jsonl b.log

   - Right: the warning both times, since every request in the recording is still in whole seconds.
   - Got: no warning or note the second time, and 30.0 ms (19.5 to 40.4) for a 100 ms invoice.
3. **One long window makes kinds that vary get called steady, and lose their costs.** Two recordings
   of two minutes are in one file, an hour apart, as `record ... >> c.jsonl` would leave them. The log
   covers it all, and its three kinds arrive independently and at random.

       reqcost fit c.jsonl c.log --mix search=60

   - Right: a row for each kind (rule 4 in NOTES.md), and one figure of about 0.37 cores. Either
     recording by itself gives the three rows, with search at its true 2.0 ms.
   - Got: `(idle) + search`, "requests at a steady rate", and a range of 0.308 to 0.422 cores. Kinds
     wrongly shared a row in 10 of 12 such draws, and all three can join the idle one. So they did in
     7 of 12 with ten-minute recordings four hours apart.
4. **A mix that separates a shared row can get a single figure.** This is minor, as the interval
   still covers the range. Here each basket has one stock check.

       head -121 c.jsonl > d.jsonl
       sed 'p; s/^basket/stock/; t; d' c.log > d.log
       reqcost fit d.jsonl d.log --mix basket=11.5

   - Right, by NOTES.md: "a range, and no single figure".
   - Got: `0.311 cores (95% interval 0.305 to 0.318)`, with no note that the mix separates them.
     Tripling the baskets on a busier server did the same. The program means to do this when the
     range is within 5% of the load, but no page said so, so the owner may prefer to change the rule.

### For the owner to decide
README.md names all of these but the last. Each could hurt a user.
- **Taking the advice to `--join` can turn a right report into a wrong one, with no warning.** For ten
  minutes, each search (10 ms) and basket (20 ms) lasted 0.7 s and made a 1 ms sign-in check. The
  report gave them one row, and advised `--join`. `--join 20` left 30 windows, too few to find a sum.
  The check then read 11.0 ms (7.45 to 14.5) and search 0 (0 to 4.08). Dropping the check was
  predicted at 0.151 cores (0.0438 to 0.257), where the truth is 0.45. Should the report say when it
  has too few windows to judge rows?
- **Dropped lines give wrong costs with narrow intervals.** With every other line gone, a 2 ms search
  read 7.94 (6.59 to 9.29), with no note.
- **`SA_NOCLDWAIT` hides forked work.** Children that used 400 ms were recorded as 0, with no warning.
- **A helper that comes and goes every 20 seconds leaves `--join 20` no windows.** Without it, 570 of
  600 were used. This is the open question in NOTES.md.
- **One damaged line can exclude everything,** if it's where two logs were put together newest first.
- **A log that's there twice halves every cost,** with no warning, as overlapping copies would.

### The files
```python
import bisect, datetime, json, math, random
def date(t): return datetime.datetime.fromtimestamp(1799353200 + t, datetime.timezone.utc)
def make(name, edges, kinds, line, busy=lambda t: 1):
    rng, requests, work = random.Random(1), [], [0] * (len(edges) + 1)
    for kind, rate, cost in kinds:
        t = -20
        while (t := t + rng.expovariate(rate)) < edges[-1] + 20:
            if rng.random() > busy(t): continue
            requests.append((t + cost, cost, kind))
            for i in range(10): work[bisect.bisect(edges, t + cost * (i + .5) / 10)] += cost / 10
    with open(name + ".log", "w") as log:
        for request in sorted(requests): print(line(*request), file=log)
    with open(name + ".jsonl", "w") as out:
        for i, t in enumerate(edges):
            worker = dict(pid=9, started_ms=0, cpu_ms=int(100 * sum(work[:i + 1]) + 5 * t) * 10)
            sample = dict(at=date(t).isoformat(), uptime_ms=round(t * 1000), workers=[worker])
            print(json.dumps(sample), file=out)
def nginx(end, cost, kind): return f"[{date(end):%d/%b/%Y:%T %z}] /{kind} {cost:.3f}"
def plain(end, cost, kind): return f"{kind} {date(end - cost).isoformat()} {date(end).isoformat()}"
def whole(end, cost, kind): return f"{kind} {date(end - cost):%FT%TZ} {date(end):%FT%TZ}"
def rush(t): return .2 + .8 * math.sin(t / 60) ** 2
two = [("invoice", 3, .1), ("search", 100, .005)]
three = [("search", 30, .002), ("basket", 10, .008), ("invoice", 3, .04)]
make("a", [i + .99 for i in range(601)], two, nginx, rush)
make("b", [i + .2 for i in range(601)], two, whole, rush)
make("c", [*range(121), *range(3720, 3841)], three, plain)
```
