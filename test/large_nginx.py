#!/usr/bin/env python3
"""Fits a made-up day of nginx's log, with two million lines and 50 rules.

Nearly every path has an id of its own, and a quarter of them match no rule. The report has to be
that of a plain log in which the kinds are already named.
"""
import json
import os
import random
import subprocess

WINDOWS = 86_400
MIDNIGHT = 1_799_280_000  # 2027-01-07
FORMAT = (
    '$remote_addr - $remote_user [$time_local] "$request" $status $body_bytes_sent'
    ' "$http_referer" "$http_user_agent" $msec $request_time'
)
AGENT = "Mozilla/5.0 (X11; Linux x86_64; rv:140.0) Gecko/20100101 Firefox/140.0"

# Each has a kind, a rule's pattern and a path that takes an id.
rules = [(f"area{n}", f"/api/v1/area{n}/*", f"/api/v1/area{n}/%d") for n in range(25)]
rules += [(f"action{n}", f"GET /item/*/action{n}", f"/item/%d/action{n}") for n in range(15)]
rules += [(f"file{n}", f"*.type{n}", f"/static/%d.type{n}") for n in range(9)]
rules += [("-", "/health", "/health?%d")]
requests = rules + [("other", "", "/item/%d/reviews")] * 17

with open("kinds.txt", "w") as kinds:
    kinds.writelines(f"{kind} {pattern}\n" for kind, pattern, _ in rules)

rng = random.Random(1)
total = left_out = unmatched = cpu_ms = 0
with open("samples.jsonl", "w") as samples, open("access.log", "w") as access, \
        open("plain.log", "w") as plain:
    for second in range(WINDOWS):
        clock = f"{second // 3600:02}:{second // 60 % 60:02}:{second % 60:02}"
        worker = {"pid": 1, "started_ms": 0, "cpu_ms": cpu_ms}
        sample = {"at": f"2027-01-07T{clock}Z", "uptime_ms": second * 1000, "workers": [worker]}
        print(json.dumps(sample), file=samples)

        for kind, _, path in rng.choices(requests, k=rng.randrange(12, 36)):
            total += 1
            left_out += kind == "-"
            unmatched += kind == "other"
            cpu_ms += len(kind)
            end = MIDNIGHT + second + rng.randrange(1000) / 1000
            access.write(
                f'192.0.2.7 - - [07/Jan/2027:{clock} +0000] "GET {path % total} HTTP/1.1" 200 512'
                f' "-" "{AGENT}" {end:.3f} 0.002\n'
            )
            if kind != "-":
                plain.write(f"{kind} {end - 0.002:.3f} {end:.3f}\n")


def fit(*arguments):
    command = [os.environ["PROGRAM"], "fit", "samples.jsonl", *arguments]
    done = subprocess.run(command, stdout=subprocess.PIPE, text=True, check=True, timeout=60)
    return done.stdout.split("Measured load:")


summary, costs = fit("access.log", "--format", FORMAT, "--kinds", "kinds.txt")
print(summary, end="")

assert total > 2_000_000
assert (
    f"Requests: {total} in the log, {total - left_out - unmatched} matched, "
    f"{left_out} left out, {unmatched} unmatched\n"
) in summary
assert summary.splitlines()[-1].count("/reviews 1") == 5
assert costs == fit("plain.log")[1]
