#!/usr/bin/env python3
"""Runs the built program, $PROGRAM, on a shelf of three-hundred-page bids, in an empty folder.

The expected results come from the trees that the bids were written from.
"""
import base64
import bisect
import itertools
import os
import random
import re
import subprocess

BIDS = 24  # That's enough text for several cores to write shelves at once.
WORDS_PER_BID = 300 * 500
VOCABULARY = [f"w{rank}" + "x" * (rank % 7) for rank in range(30_000)]
ZIPF_WEIGHTS = list(itertools.accumulate(1 / (rank + 1) for rank in range(len(VOCABULARY))))
QUERIES = [[0], [0, 1, 2], [0, 20_000], [300, 400, 500], [25_000, 26_000], range(100, 140)]
TERM_QUERIES = [
    ["w*", "w0 w1x"],
    ["w2000*", "w0 w1x"],
    [f"w0 {VOCABULARY[900]}|{VOCABULARY[25_000]}", "w1*"],
    ["w29* w0 w1*", "w2xx|w3xxx w0", "w7"],
]
MINIMUMS = [4, 51, 1001, 20_000, WORDS_PER_BID]

rng = random.Random(1)
lines_of = {}


def phrase(size):
    return rng.choices(VOCABULARY, cum_weights=ZIPF_WEIGHTS, k=size)


class Section:
    def __init__(self, name, trail, first_line):
        self.name, self.trail, self.first_line = name, trail, first_line
        self.words, self.length, self.children = set(), 0, []

    def add_paragraph(self, lines, words, prefix=""):
        lines += [prefix + " ".join(words), ""]
        self.words.update(words)
        self.length += len(words)
        self.last_line = len(lines) - 1

    def add_subsection(self, lines):
        title, level = phrase(3), len(self.trail) + 1
        child = Section(self.name, self.trail + [" ".join(title)], len(lines) + 1)
        child.add_paragraph(lines, title, "#" * level + " ")
        for _ in range(rng.randrange(8)):
            child.add_paragraph(lines, phrase(rng.randrange(10, 100)))
        for _ in range(rng.randrange(4) if level < 6 else 0):
            child.add_subsection(lines)
        self.children.append(child)
        self.words |= child.words
        self.length += child.length
        self.last_line = child.last_line

    def smallest(self, query):
        if not query <= self.words:
            return []
        return [found for child in self.children for found in child.smallest(query)] or [self]

    def first_match(self, matches):
        at = bisect.bisect_left(matches, (self.first_line, ""))
        return matches[at] if at < len(matches) and matches[at][0] <= self.last_line else None

    def smallest_with(self, all_matches, minimum=0):
        """Returns each result with its lines for --where."""
        firsts = [self.first_match(matches) for matches in all_matches]
        if None in firsts or self.length < minimum:
            return []
        inner = [each for child in self.children for each in child.smallest_with(all_matches, minimum)]
        return inner or [(self, [f"  {line}: {words}" for line, words in firsts])]

    def summary(self):
        trail = " > ".join(self.trail) or "(whole document)"
        return f"{self.name}:{self.first_line}-{self.last_line} ({self.length} words) {trail}"

    def with_text(self):
        return [self.summary(), *lines_of[self.name][self.first_line - 1 : self.last_line], ""]


def write_bid(name):
    bid, lines = Section(name, [], 1), []
    while bid.length < WORDS_PER_BID:
        bid.add_subsection(lines)
    with open(name, "w") as file:
        file.write("\n".join(lines))
    lines_of[name] = lines
    return bid


def find_matches(name, term):
    """Returns each line's first match. No phrase is on two, as there's a blank one between."""
    pattern = re.compile(" (" + term.replace("*", r"\w*") + r")\b")
    matches = enumerate((pattern.search(" " + line) for line in lines_of[name]), 1)
    return [(number, match[1]) for number, match in matches if match]


def run(*arguments):
    return subprocess.check_output([os.environ["PROGRAM"], *arguments], text=True).splitlines()


os.mkdir("bids")
bids = [write_bid(f"bids/{number:02}.md") for number in range(BIDS)]
assert run("index", "--out", "all", "bids") == [f"indexed {BIDS} documents"]

for ranks in QUERIES:
    query = [VOCABULARY[rank] for rank in ranks]
    found = [section for bid in bids for section in bid.smallest(set(query))]
    found.sort(key=lambda each: each.length)
    expected = [section.summary() for section in found]
    first_ten = [line for section in found[:10] for line in section.with_text()]
    all_text = [line for section in found for line in section.with_text()]
    for source in ["all", "bids"]:
        assert run("search", source, *query) == expected, f"wrong results for {query} in {source}"
        shown = run("search", source, *query, "--limit", "10", "--text")
        assert shown == first_ten, f"wrong text for {query} in {source}"
        shown = run("search", source, *query, "--text")
        assert shown == all_text, f"wrong full text for {query} in {source}"
        shown = run("search", source, *query, "--limit", "1000")
        assert shown == expected[:1000], f"wrong shortest results for {query} in {source}"

for query in TERM_QUERIES:
    found = []
    for bid in bids:
        found += bid.smallest_with([find_matches(bid.name, term) for term in query])
    found.sort(key=lambda each: each[0].length)
    expected = [line for section, where in found for line in [section.summary(), *where]]
    for source in ["all", "bids"]:
        shown = run("search", source, *query)
        assert shown == expected[:: len(query) + 1], f"wrong results for {query} in {source}"
        shown = run("search", source, *query, "--where")
        assert shown == expected, f"wrong places for {query} in {source}"
        shown = run("search", source, *query, "--where", "--limit", "10")
        assert shown == expected[: 10 * (len(query) + 1)], f"wrong first ten for {query} in {source}"

for query in [["w0"], [VOCABULARY[300], VOCABULARY[400]], TERM_QUERIES[1]]:
    matches = [[find_matches(bid.name, term) for term in query] for bid in bids]
    for minimum in MINIMUMS:
        found = [each for bid, own in zip(bids, matches) for each in bid.smallest_with(own, minimum)]
        found.sort(key=lambda each: each[0].length)
        expected = [section.summary() for section, _ in found]
        first_ten = [line for section, where in found[:10] for line in [section.summary(), *where]]
        for source in ["all", "bids"]:
            arguments = ["search", source, *query, "--min-words", str(minimum)]
            assert run(*arguments) == expected, f"wrong results for {arguments}"
            assert run(*arguments, "-w", "-n", "10") == first_ten, f"wrong first ten for {arguments}"

# Only the first core's share of the shelves has the phrase, in a document that's too short.
with open("short.md", "w") as file:
    file.write("# Roads\nzebra crossing\n")
run("index", "--out", "short", "short.md", "bids")
arguments = ["search", "short", "zebra crossing", "-m", "50"]
ran = subprocess.run([os.environ["PROGRAM"], *arguments], capture_output=True, text=True)
assert (ran.returncode, ran.stderr) == (1, "tightest: no section with all the words is long enough\n")

# A word is changed in the last paragraph of a result that spans many pages, far into the index.
query = [VOCABULARY[rank] for rank in range(100, 140)]
arguments = ["search", "all", *query, "--text"]
right = run(*arguments)
found = [section for bid in bids[BIDS // 2 :] for section in bid.smallest(set(query))]
longest = max(found, key=lambda each: each.length)
with open("all", "r+b") as file:
    file.seek(file.read().index(longest.with_text()[-2].encode()))
    file.write(b"v")
ran = subprocess.run([os.environ["PROGRAM"], *arguments], capture_output=True, text=True)
assert (ran.returncode, ran.stderr) == (2, "tightest: the index is damaged, so make it again\n")
assert "\n".join(right).startswith(ran.stdout), "damaged text was printed"

# One document has more words in its paragraphs than a word table has room for.
paragraph = " ".join(VOCABULARY[:1000])
with open("dense.md", "w") as file:
    file.writelines(f"# Part {number}\n{paragraph}\n" for number in range(2100))
run("index", "--out", "dense", "dense.md")
assert run("search", "dense", VOCABULARY[0], VOCABULARY[999]) == [
    f"dense.md:{2 * number + 1}-{2 * number + 2} (1002 words) Part {number}" for number in range(2100)
]

# Its length is past those that an index's length classes tell apart.
for source in ["dense", "dense.md"]:
    arguments = ["search", source, "w0", "--min-words"]
    assert run(*arguments, "2104200") == ["dense.md:1-4200 (2104200 words) (whole document)"]
    ran = subprocess.run([os.environ["PROGRAM"], *arguments, "2104201"], capture_output=True, text=True)
    assert (ran.returncode, ran.stdout) == (1, "")
    assert ran.stderr == "tightest: no section with all the words is long enough\n"

# A picture of 3 MB has most short words by chance, and a phrase runs across it.
picture = base64.b64encode(rng.randbytes(3 << 20)).decode()
with open("picture.md", "w") as file:
    file.write(f"# Support\nISO and SLA\n# Contact\nCall ![](data:image/png;base64,{picture}) Bob.\n")
run("index", "--out", "picture", "picture.md")
for source in ["picture", "picture.md"]:
    assert run("search", source, "iso*|sla") == ["picture.md:1-2 (4 words) Support"]
    assert run("search", source, "call bob", "-w") == ["picture.md:3-4 (7 words) Contact", "  4: call bob"]

# Other cores come to a bad document first, but the earliest is the one that's reported.
for number in range(5, BIDS):
    with open(f"bids/{number:02}.md", "ab") as file:
        file.write(b"\xff")
for arguments in [["index", "--out", "all", "bids"], ["search", "bids", "w0"]]:
    ran = subprocess.run([os.environ["PROGRAM"], *arguments], capture_output=True, text=True)
    assert (ran.returncode, ran.stderr) == (2, "tightest: bids/05.md: it isn't UTF-8 text\n")
