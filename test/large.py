#!/usr/bin/env python3
"""Fits a made-up day of one-second windows, with 50 kinds and about two million requests.

Beside those, each page is followed by two images, up to a second later, and each search and each
basket makes a sign-in check. The day is then fitted again with its windows joined.
"""
import json
import math
import os
import random
import subprocess

WINDOWS = 86_400
MIDNIGHT = 1_799_280_000  # 2027-01-07
rng = random.Random(1)
shoppers = random.Random(2)
cost_ms = {f"kind{number}": rng.uniform(0.2, 0.9) for number in range(50)}
kinds = list(cost_ms)

with open("samples.jsonl", "w") as samples, open("requests.log", "w") as log:
    cpu_ms = 0
    for second in range(WINDOWS):
        at = f"2027-01-07T{second // 3600:02}:{second // 60 % 60:02}:{second % 60:02}Z"
        worker = {"pid": 1, "started_ms": 0, "cpu_ms": int(cpu_ms / 10) * 10}
        print(json.dumps({"at": at, "uptime_ms": second * 1000, "workers": [worker]}), file=samples)

        cpu_ms += 30
        rate = 25 - 15 * math.cos(math.tau * second / WINDOWS)
        for kind in rng.choices(kinds, k=round(rate * rng.uniform(0.5, 1.5))):
            start = MIDNIGHT + second + rng.random()
            cpu_ms += rng.expovariate(1 / cost_ms[kind])
            log.write(f"{kind} {start:.3f} {start + 0.002:.3f}\n")
            if rng.random() < 0.04:
                page = MIDNIGHT + second + rng.random()
                log.write(f"page {page:.3f} {page + 0.4:.3f}\n")
                for image in [page + rng.random(), page + rng.random()]:
                    log.write(f"image {image:.3f} {image + 0.002:.3f}\n")

        for kind in shoppers.choices(["search", "basket"], k=shoppers.randrange(4)):
            start = MIDNIGHT + second + shoppers.random()
            check = start + shoppers.uniform(0, 0.1)
            log.write(f"{kind} {start:.3f} {start + 0.4:.3f}\n")
            log.write(f"signin {check:.3f} {check + 0.002:.3f}\n")

fit = [os.environ["PROGRAM"], "fit", "samples.jsonl", "requests.log"]
report = subprocess.run(fit, stdout=subprocess.PIPE, text=True, check=True).stdout
print(report, end="")

rows = [row for row in map(str.split, report.splitlines()) if row and row[0] in cost_ms]
assert len(rows) == 50
assert sum(float(row[3]) <= cost_ms[row[0]] <= float(row[5]) for row in rows) >= 44
assert all(float(row[5]) - float(row[3]) < 0.2 for row in rows)
assert "\npage + 2 image " in report

[note] = [line for line in report.splitlines() if "always add up" in line]
assert sorted(note[2:].split(":")[0].split(" + ")) == ["2 signin", "basket", "search"]

# By sevens, five windows are left over.
joined = subprocess.run([*fit, "--join", "7"], stdout=subprocess.PIPE, text=True, check=True).stdout
assert joined.startswith("Windows: 12342 joined from 86399 sampled, ")

rows = [row for row in map(str.split, joined.splitlines()) if row and row[0] in cost_ms]
assert len(rows) == 50
assert sum(float(row[3]) <= cost_ms[row[0]] <= float(row[5]) for row in rows) >= 44
assert "\npage + 2 image " in joined and note in joined
