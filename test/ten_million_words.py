#!/usr/bin/env python3
"""Indexes made-up novels of ten million words, and checks the built program's answers, sizes and
times. The expected answers come from reading the words one by one, and share no code with it."""
import collections
import filecmp
import itertools
import os
import random
import re
import subprocess
import time

PROGRAM = os.environ["PROGRAM"]
BOOKS, WORDS_IN_BOOK, WORDS_IN_CHAPTER, WORDS_IN_LINE = 100, 100_000, 4_000, 10

# These are far above the usual times, since other tests run on the machine too.
MAX_INDEX_SECONDS, MAX_QUERY_SECONDS, MAX_WIDE_PATTERN_SECONDS = 30, 0.25, 5

rng = random.Random(1851)
syllables = [c + v for c in "bdfghklmnprstvw" for v in "aeiou"]
vocabulary = "the and of to a in he she was no".split()
vocabulary += ["".join(s) for n in (2, 3) for s in itertools.product(syllables, repeat=n)][:150_000]
zipf = list(itertools.accumulate(1 / (rank + 1) ** 1.07 for rank in range(len(vocabulary))))


def make_book():
    """Words follow Zipf's law, and each chapter has a few of the book's characters in bursts."""
    cast = ["".join(rng.choices(syllables, k=3)) + "é" for _ in range(12)]
    words = []
    for _ in range(WORDS_IN_BOOK // WORDS_IN_CHAPTER):
        chapter = rng.choices(vocabulary, cum_weights=zipf, k=WORDS_IN_CHAPTER)
        present = rng.sample(cast, 3)
        for at in rng.sample(range(WORDS_IN_CHAPTER), WORDS_IN_CHAPTER // 30):
            chapter[at] = rng.choice(present)
        words += chapter
    return words


def typeset(words):
    for at in range(0, len(words), WORDS_IN_LINE):
        line = " ".join(words[at:at + WORDS_IN_LINE]).capitalize()
        yield rng.choice(["{}.\n", "{},\n", "“{}!”\n", "{}—\n"]).format(line)


def run(*arguments):
    start = time.perf_counter()
    result = subprocess.run([PROGRAM, *arguments], capture_output=True, encoding="utf-8")
    return result, time.perf_counter() - start


def places(words, word):
    at = -1
    try:
        while True:
            at = words.index(word, at + 1)
            yield at
    except ValueError:
        return


def read_phrase(phrase):
    for name, words in books.items():
        for at in places(words, phrase[0]):
            if words[at:at + len(phrase)] == phrase:
                yield name, at, at + len(phrase) - 1


def read_near(one, other, within):
    for name, words in books.items():
        for first in sorted({*places(words, one), *places(words, other)}):
            wanted = other if words[first] == one else one
            for last in range(first + 1, min(first + within + 1, len(words))):
                if words[last] == wanted:
                    yield name, first, last


def fitting(term):
    pattern = re.compile(term.replace("*", ".*"))
    return {word for word in word_counts if pattern.fullmatch(word)}


def read_pattern_phrase(terms):
    opening, *rest = map(fitting, terms)
    for name, words in books.items():
        for at in [at for at, word in enumerate(words[:len(words) - len(rest)]) if word in opening]:
            if all(words[at + offset] in fits for offset, fits in enumerate(rest, 1)):
                yield name, at, at + len(rest)


def read_pattern_near(one, other, within):
    ones, others = fitting(one), fitting(other)
    for name, words in books.items():
        yield from sorted({
            (name, min(at, partner), max(at, partner))
            for at, word in enumerate(words) if word in ones
            for partner in range(max(at - within, 0), min(at + within + 1, len(words)))
            if partner != at and words[partner] in others
        })


def check_tally(arguments, counts):
    result, seconds = run(*arguments, "--forms")
    rows = sorted(counts.items(), key=lambda row: (-row[1], row[0]))
    assert result.stdout == "".join(f"{count}\t{wording}\n" for wording, count in rows), arguments
    print(f"{' '.join(arguments)}: {len(rows)} wordings, tallied in {seconds * 1000:.1f} ms")
    assert rows and seconds < MAX_WIDE_PATTERN_SECONDS


def check(arguments, matches, max_seconds=MAX_QUERY_SECONDS):
    """Compares each passage's book, line and words, and then the count."""
    expected = [
        (name, first // WORDS_IN_LINE + 1, books[name][first:last + 1])
        for name, first, last in matches
    ]
    result, listing_seconds = run(*arguments)
    assert result.returncode == (0 if expected else 1), (arguments, result.stderr)
    shown = [
        (name, int(line), re.findall(r"\w+", matched.lower()))
        for name, line, matched in re.findall(r"^(\S+):(\d+) .*\[(.*)\]", result.stdout, re.M)
    ]
    assert shown == expected, arguments

    counts = [run(*arguments, "--count") for _ in range(3)]
    assert all(result.stdout == f"{len(expected)}\n" for result, _ in counts), arguments
    seconds = min(seconds for _, seconds in counts)
    print(f"{' '.join(arguments)}: {len(expected)} matches, "
          f"counted in {seconds * 1000:.1f} ms, shown in {listing_seconds * 1000:.1f} ms")
    assert seconds < max_seconds


os.mkdir("shelf")
books = {f"shelf/{number:03}.txt": make_book() for number in range(BOOKS)}
for name, words in books.items():
    with open(name, "w", encoding="utf-8") as file:
        file.writelines(typeset(words))

result, seconds = run("index", "shelf", "-o", "i")
print(f"{result.stdout}indexed in {seconds:.2f} s")
assert result.returncode == 0 and "words  10,000,000" in result.stdout, result.stderr
assert seconds < MAX_INDEX_SECONDS
list_bytes = int(re.search(r"lists  ([\d,]+)", result.stdout)[1].replace(",", ""))
assert list_bytes < 0.45 * 4 * BOOKS * WORDS_IN_BOOK

listed, _ = run("index", "shelf", "-o", "listed", "--contents", "list.tsv")
assert listed.stdout == result.stdout and filecmp.cmp("i", "listed", shallow=False)
with open("list.tsv", encoding="utf-8", newline="") as file:
    assert file.read() == "words\tbook\n" + "".join(
        f"{len(words)}\t{name}\n" for name, words in books.items())

# Underscores, wherever they fall, and a hidden copy of a book change no count or tally.
os.makedirs("italics/.Trash")
marker = random.Random(1)
for name in books:
    with open(name, encoding="utf-8") as file:
        text = file.read()
    cuts = sorted(marker.choices(range(len(text) + 1), k=WORDS_IN_BOOK // 10))
    with open(name.replace("shelf", "italics"), "w", encoding="utf-8") as file:
        file.write("_".join(text[start:end] for start, end in zip([0, *cuts], [*cuts, None])))
os.link("shelf/000.txt", "italics/.Trash/000.txt")
marked, seconds = run("index", "italics", "-o", "marked")
assert marked.stdout.splitlines()[:3] == result.stdout.splitlines()[:3], marked
assert seconds < MAX_INDEX_SECONDS
for query in "*", "she|he d*":
    assert (run("phrase", "marked", query, "--forms")[0].stdout
            == run("phrase", "i", query, "--forms")[0].stdout), query

# The cores divide the books between them, which changes neither the index nor which trouble is told.
subprocess.run([PROGRAM, "index", "shelf", "-o", "j"], env={"STET_CORES": "1"}, capture_output=True)
assert filecmp.cmp("i", "j", shallow=False)
for name in "early.txt", "late.txt":
    with open(name, "wb") as file:
        file.write(b"\xff")
result, _ = run("index", *list(books)[:9], "early.txt", *list(books)[9:12], "late.txt",
                *list(books)[12:40], "-o", "j")
assert result.stderr == "concord: early.txt: it isn't UTF-8 text\n"

first_book, second_book = books["shelf/000.txt"], books["shelf/001.txt"]
hero = next(word for word in second_book if word.endswith("é"))
for phrase in [
    [vocabulary[5000]],
    ["of", "the"],
    ["no", "no", "no"],
    ["the", "and", "the"],
    [hero, "the"],
    second_book[50_000:50_006],
    first_book[-2:] + second_book[:2],
]:
    check(["phrase", "i", *phrase], read_phrase(phrase))

for one, other, within in [("the", vocabulary[3000], 5), (hero, hero, 10), ("she", "no", 2)]:
    check(["near", "i", one, other, "-w", str(within)], read_near(one, other, within))

# At this distance every "the" pairs with every "and" in its book, which makes billions of matches.
pairs = sum(words.count("the") * words.count("and") for words in books.values())
result, seconds = run("near", "i", "the", "and", "-w", str(WORDS_IN_BOOK), "--count")
print(f"{pairs} pairs counted in {seconds * 1000:.1f} ms")
assert result.stdout == f"{pairs}\n"

word_counts = collections.Counter(itertools.chain(*books.values()))
check_tally(["phrase", "i", "*"], word_counts)
for terms, max_seconds in [
    (["dov*"], MAX_QUERY_SECONDS),
    (["no", "*", "no"], MAX_QUERY_SECONDS),
    (["*é"], MAX_WIDE_PATTERN_SECONDS),
    (["she|he|sh*", "*a*"], MAX_WIDE_PATTERN_SECONDS),
]:
    arguments, matches = ["phrase", "i", *terms], list(read_pattern_phrase(terms))
    check(arguments, matches, max_seconds)
    check_tally(arguments, collections.Counter(
        " ".join(books[name][first:last + 1]) for name, first, last in matches))

for one, other, within in [("dov*", "*", 2), ("*é", "d*", 3)]:
    arguments = ["near", "i", one, other, "-w", str(within)]
    matches = list(read_pattern_near(one, other, within))
    check(arguments, matches, MAX_WIDE_PATTERN_SECONDS)
    check_tally(arguments, collections.Counter(
        f"{books[name][first]} {books[name][last]}" for name, first, last in matches))

# Every "the" pairs with every other word in its book, and two of them make only one pair.
uses = [words.count("the") for words in books.values()]
pairs = sum(used * (WORDS_IN_BOOK - used) + used * (used - 1) // 2 for used in uses)
result, seconds = run("near", "i", "the", "*", "-w", str(WORDS_IN_BOOK), "--count")
assert result.stdout == f"{pairs}\n" and seconds < MAX_WIDE_PATTERN_SECONDS

# One flipped bit is noticed in each part of the file, whichever core checks it.
size = os.path.getsize("i")
with open("i", "r+b", buffering=0) as file:
    for at in [*range(7, size, 3_000_000), size - 9, size - 1]:
        byte = os.pread(file.fileno(), 1, at)
        os.pwrite(file.fileno(), bytes([byte[0] ^ 4]), at)
        result, _ = run("phrase", "i", hero)
        assert (result.returncode, result.stdout) == (3, ""), at
        os.pwrite(file.fileno(), byte, at)
