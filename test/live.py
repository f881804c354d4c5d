#!/usr/bin/env python3
"""Records real processes whose requests have known costs, and checks what the fit finds.

Run it by hand, with PROGRAM set, for a demo. It leaves its files in the current folder.
"""
import os
import random
import re
import subprocess
import threading
import time

PROGRAM = os.environ["PROGRAM"]
SECONDS = 24
COST_MS = {"search": 2, "basket": 6, "stock": 2, "invoice": 30}


def burn(kind):
    until = time.thread_time() + COST_MS[kind] / 1000
    while time.thread_time() < until:
        pass


def handle(kind, log):
    start = time.time()
    if kind == "invoice":  # Its thread is gone by the next sample, but its time has to count.
        thread = threading.Thread(target=burn, args=[kind])
        thread.start()
        thread.join()
    else:
        burn(kind)
    os.write(log, f"{kind} {start:.6f} {time.time():.6f}\n".encode())


def serve(seed, seconds, log):
    rng = random.Random(seed)
    until = time.monotonic() + seconds
    while time.monotonic() < until:
        visit = rng.choice([["search"] * 10, ["basket", "stock"] * 2, ["invoice"]])
        for kind in visit * rng.randint(1, 4):
            handle(kind, log)
        time.sleep(rng.uniform(0, 0.25))


def fork(work, *arguments):
    pid = os.fork()
    if pid == 0:
        work(*arguments)
        os._exit(0)
    return pid


def supervise(log):
    """One worker exits early, and stays a zombie for a while before it's replaced."""
    lasting = fork(serve, 1, SECONDS + 3, log)
    doomed = fork(serve, 2, 4, log)
    time.sleep(7)
    os.waitpid(doomed, 0)
    os.waitpid(fork(serve, 3, SECONDS - 4, log), 0)
    os.waitpid(lasting, 0)


began = time.time()
server = fork(supervise, os.open("whole.log", os.O_WRONLY | os.O_CREAT | os.O_TRUNC | os.O_APPEND))
with open("samples.jsonl", "w") as samples:
    record = [PROGRAM, "record", str(server), "--every", "250ms", "--for", f"{SECONDS}s"]
    subprocess.run(record, stdout=samples, check=True)
os.waitpid(server, 0)

# Three seconds of the log are lost, which is 12 windows.
with open("whole.log") as whole, open("requests.log", "w") as kept:
    kept.writelines(line for line in whole if not 12 <= float(line.split()[2]) - began <= 15)

fit = [PROGRAM, "fit", "samples.jsonl", "requests.log", "--mix", "search=200"]
report = subprocess.run(fit, stdout=subprocess.PIPE, text=True, check=True).stdout
print(report, end="")


def number_after(pattern):
    return float(re.search(pattern + r" +([\d.]+)", report, re.MULTILINE)[1])


assert number_after("a worker disappeared:") == 2
assert 12 <= number_after("a gap in the log:") <= 20
for row in ["search", "basket + stock", "invoice"]:
    kinds = row.split(" + ")
    either_order = "|".join(re.escape(" + ".join(order)) for order in [kinds, kinds[::-1]])
    found = number_after(rf"^(?:{either_order}) +[\d.]+")
    truth = sum(COST_MS[kind] for kind in kinds)
    assert 0.75 * truth <= found <= 1.25 * truth, f"{row} costs {truth} ms, not {found}"
