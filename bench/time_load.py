"""Times a built program on a library from make_library.py. Builds that agree print the same sums.

usage: python3 bench/time_load.py FOLDER PROGRAM
"""
import os
import sys
import time
import zlib

from make_library import VOCABULARY

FOLDER_SEARCHES = 4

program = os.path.abspath(sys.argv[2])
os.chdir(sys.argv[1])
index = os.path.basename(program) + ".index"


def run(arguments):
    """Returns the seconds that a command took, and what it printed."""
    with os.fdopen(os.memfd_create("output"), "rb") as output:
        actions = [(os.POSIX_SPAWN_DUP2, output.fileno(), stream) for stream in (1, 2)]
        start = time.perf_counter()
        os.waitpid(os.posix_spawn(program, [program, *arguments], {}, file_actions=actions), 0)
        seconds = time.perf_counter() - start
        output.seek(0)
        return seconds, output.read()


def report(job, commands):
    times, size, checksum = [], 0, 0
    for seconds, printed in map(run, commands):
        times.append(seconds)
        size, checksum = size + len(printed), zlib.crc32(printed, checksum)
    print(f"{job:24} {len(times):3} runs {sum(times):7.3f} s, slowest {max(times):.4f} s,",
          f"{size} bytes with the sum {checksum:08x}")


with open("queries.txt") as file:
    queries = [line.split() + ["--limit", "10", "--text"] * (n % 2) for n, line in enumerate(file)]

if os.path.exists(index):
    os.remove(index)
report("index", [["index", "--out", index, "bids"]])
report("search the folder", [["search", "bids", *query] for query in queries[:FOLDER_SEARCHES]])
report("search, ten with text", [["search", index, *query] for query in queries[1::2]])
report("search, every result", [["search", index, *query] for query in queries[0::2]])
report("search, 201 words or more", [["search", index, *query, "-m", "201"] for query in queries[0::2]])

rare = VOCABULARY[20_000]
for terms in [[rare[:-1] + "*"], [f"the {rare}"], [rare[:-1] + "*", "of the"], ["a*", "of the", "-w"]]:
    for name, source in [("index", index), ("folder", "bids")]:
        report(f"{name}: {', '.join(terms)}", [["search", source, *terms]])
