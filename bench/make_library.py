"""Writes a firm's library to time the program on: FOLDER/bids/*.md and FOLDER/queries.txt.

usage: python3 bench/make_library.py FOLDER [BIDS]
"""
import itertools
import multiprocessing
import os
import random
import sys

WORDS_PER_BID = 150_000
HEADINGS_PER_BID = 800
VOCABULARY_SIZE = 40_000
QUERIES = 200
LETTERS = "eeeeeeeeeeeetttttttttaaaaaaaaooooooooiiiiiiinnnnnnnsssssshhhhhrrrrrrddddllllcccuuummwwffggyyppbvkjxqz"
COMMONEST = "the of and to a in is that for it with as on be by we our will are this".split()
RANKS = {"very common": range(30), "middling": range(100, 3000), "rare": range(8000, VOCABULARY_SIZE)}


def make_vocabulary():
    """As in English, the rarer words are the longer."""
    rng, words = random.Random(0), dict.fromkeys(COMMONEST)
    while len(words) < VOCABULARY_SIZE:
        usual_size = 1 + 0.5 * len(words).bit_length()
        size = max(2, round(rng.gauss(usual_size, usual_size / 3.5)))
        words["".join(rng.choices(LETTERS, k=size))] = None
    return list(words)


VOCABULARY = make_vocabulary()
ZIPF_WEIGHTS = list(itertools.accumulate(1 / (rank + 1) for rank in range(VOCABULARY_SIZE)))


def phrase(rng, size):
    return rng.choices(VOCABULARY, cum_weights=ZIPF_WEIGHTS, k=size)


def paragraph(rng, size):
    words, start = phrase(rng, size), 0
    while start < size:
        end = min(size, start + rng.randint(8, 28))
        words[start] = words[start].capitalize()
        if end - start > 6:
            words[rng.randrange(start + 1, end - 2)] += ","
        words[end - 1] += "."
        start = end
    if rng.randrange(3) == 0:
        at = rng.randrange(size - 4)
        if rng.randrange(2) == 0:
            words[at], words[at + 2] = "“" + words[at], words[at + 2] + "”"
        else:
            words[at : at + 2] = [words[at] + rng.choice(["—", " – "]) + words[at + 1]]
    return " ".join(words)


def write_bid(path, seed):
    rng, parts, length, level = random.Random(seed), [], 0, 0
    heading_share = HEADINGS_PER_BID / (HEADINGS_PER_BID + WORDS_PER_BID / 66)
    while length < WORDS_PER_BID:
        if level == 0 or rng.random() < heading_share:
            level = min(level + 1, rng.choices([1, 2, 3, 4, 5], [1, 8, 25, 33, 33])[0])
            size = rng.randint(2, 6)
            parts.append("#" * level + " " + " ".join(phrase(rng, size)).title())
        else:
            size = rng.randint(20, 110)
            parts.append(paragraph(rng, size))
        length += size
    with open(path, "w", encoding="utf-8") as file:
        file.write("\n\n".join(parts) + "\n")


def query(rng):
    kinds = rng.choices(list(RANKS.values()), k=rng.randint(2, 5))
    return " ".join(VOCABULARY[rng.choice(ranks)] for ranks in kinds)


if __name__ == "__main__":
    folder, count = sys.argv[1], int(sys.argv[2]) if len(sys.argv) > 2 else 500
    os.makedirs(f"{folder}/bids")
    with multiprocessing.Pool() as pool:
        pool.starmap(write_bid, [(f"{folder}/bids/bid-{n:03}.md", n + 1) for n in range(count)])
    query_rng = random.Random(0)
    with open(f"{folder}/queries.txt", "w") as queries:
        queries.writelines(query(query_rng) + "\n" for _ in range(QUERIES))
