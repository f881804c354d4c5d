#!/usr/bin/env python3
"""Stops the recorder with signals. A simulated pipe never fills up, so this uses a real one."""
import fcntl
import json
import os
import random
import select
import signal
import subprocess
import time


def stop_after(seconds, kind, interval):
    """The pipe isn't read until the end, and has room for about 30 samples."""
    reader, writer = os.pipe()
    fcntl.fcntl(writer, fcntl.F_SETPIPE_SZ, 4096)
    command = [os.environ["PROGRAM"], "record", str(os.getpid()), "--every", interval]
    recorder = subprocess.Popen(command, stdout=writer)
    os.close(writer)
    try:
        select.select([reader], [], [], 30)
        time.sleep(seconds)
        recorder.send_signal(kind)
        assert recorder.wait(timeout=10) == 0
    finally:
        recorder.kill()

    with open(reader) as output:
        samples = [json.loads(line) for line in output]
    assert samples and all(len(sample["workers"]) == 1 for sample in samples)


rng = random.Random(1)
for kind in [signal.SIGINT, signal.SIGTERM]:
    stop_after(0.1, kind, "1h")  # It's waiting for the next sample.
    for _ in range(50):
        stop_after(rng.uniform(0, 0.03), kind, "10ms")  # It may be partway through /proc.
    stop_after(2, kind, "10ms")  # It's waiting for the pipe.
