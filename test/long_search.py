#!/usr/bin/env python3
"""A search that takes about a minute says so before it begins, and Ctrl-C stops it."""
import os, select, signal, subprocess

program = os.environ["PROGRAM"]
with open("p.txt", "w") as puzzle:
    subprocess.run([program, "invent", "689", "--par", "10"], stdout=puzzle, check=True)

search = subprocess.Popen(
    [program, "hint", "p.txt", "in:spike2", "--within", "255"],
    stdout=subprocess.PIPE,
    stderr=subprocess.PIPE,
    # As at a terminal, even if this script was started with Ctrl-C ignored.
    preexec_fn=lambda: signal.signal(signal.SIGINT, signal.SIG_DFL),
)
try:
    assert select.select([search.stderr], [], [], 20)[0], "it said nothing for 20 seconds"
    assert search.stderr.readline().startswith(b"Looking more than 12 naps ahead")

    search.send_signal(signal.SIGINT)
    assert search.communicate(timeout=20) == (b"", b"")
    assert search.returncode == -signal.SIGINT
finally:
    search.kill()
