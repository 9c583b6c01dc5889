"""Times a concordance maker's day: indexing a shelf of novels, and 560 queries.

    python3 bench/day.py FOLDER PROGRAM [PROGRAM ...]

The first run makes the novels and the queries in FOLDER. Each program then indexes the shelf and
answers the queries from its own index. The programs take turns, and have to print the same.
"""
import collections
import hashlib
import itertools
import json
import os
import random
import statistics
import sys
import textwrap
import time

ROUNDS, INDEXINGS_IN_ROUND = int(os.environ.get("ROUNDS", 3)), 5
COMMONEST = """the and of to a i in he was that it her his she you with had as for not at but be on
him is my have said me all so by which they from this were no would one there what if an or when
been could them we very out are up will do their then now more into your who don’t it’s""".split()
rng = random.Random(1851)


def make_word(syllables):
    onsets, codas = "b c d f g h l m n p r s t v w st br ch th sh gr".split(), ["", "", *"nrstld"]
    word = "".join(rng.choice(onsets) + rng.choice("aeiou") + rng.choice(codas)
                   for _ in range(syllables))
    if rng.random() < 0.01:
        return word.replace("e", "é", 1)
    return word + "’s" if rng.random() < 0.02 else word


def make_vocabulary():
    words = dict.fromkeys(COMMONEST)
    while len(words) < 100_000:
        most = 1 if len(words) < 700 else 2 if len(words) < 12_000 else 3
        words[make_word(rng.randint(1, most))] = None
    return list(words)


def make_book(size, vocabulary, zipf):
    cast = [make_word(rng.randint(2, 3)).capitalize() for _ in range(15)]
    words = []
    while len(words) < size:
        scene = rng.choices(vocabulary, cum_weights=zipf, k=rng.randint(500, 3000))
        present = rng.sample(cast, 3)
        for at in rng.sample(range(len(scene)), len(scene) // 40):
            scene[at] = rng.choice(present)
        words += scene
    return words[:size], cast


def typeset(words):
    at, paragraph = 0, []
    while at < len(words):
        sentence = words[at:at + rng.randint(3, 28)]
        at += len(sentence)
        gaps = rng.choices([" ", ", ", "; ", "—", "-"], [89, 8, 1, 1, 1], k=len(sentence) - 1)
        text = "".join(word + gap for word, gap in zip(sentence, gaps + [rng.choice("......?!")]))
        text = text[0].upper() + text[1:]
        paragraph.append(f"“{text}”" if rng.random() < 0.25 else text)
        if rng.random() < 0.2 or at == len(words):
            yield textwrap.fill(" ".join(paragraph), 72, break_on_hyphens=False) + "\n\n"
            paragraph = []


def make_queries(books, names):
    counts = collections.Counter(word.lower() for words in books for word in words)
    ranked = [word for word, _ in counts.most_common()]
    middling = [word for word in ranked if 100 <= counts[word] <= 4000]

    def word():
        most = 4000 ** rng.random()
        return rng.choice([word for word in ranked if most / 2 <= counts[word] <= most + 1])

    def phrase():
        words = rng.choice(books)
        at = rng.randrange(len(words) - 6)
        return words[at:at + rng.randint(2, 6)]

    def pair():
        one = rng.choice(rng.choice([names, middling]))
        return [one, rng.choice(rng.choice([middling, ranked[:20]])), "-w", rng.choice(["5", "10"])]

    def count():
        if rng.random() < 0.5:
            return ["phrase", *rng.choices(ranked[:12], k=rng.randint(2, 3)), "--count"]
        return ["near", *rng.sample(ranked[:12], 2), "-w", rng.choice(["5", "10"]), "--count"]

    def pattern():
        one, other = (rng.choice(middling)[:3] + "*" for _ in range(2))
        common = rng.choice(ranked[:30])
        return rng.choice([["phrase", one], ["phrase", f"{one}|{word()}"], ["near", one, other],
                           ["phrase", common, "*", common], ["near", one, "*"]])

    return {
        "words": [["phrase", word()] for _ in range(200)],
        "phrases": [["phrase", *phrase()] for _ in range(150)],
        "pairs": [["near", *pair()] for _ in range(100)],
        "counts": [count() for _ in range(45)],
        "listings": [["phrase", word] for word in ranked if 100_000 <= counts[word] <= 500_000][:5],
        "patterns": [pattern() for _ in range(50)],
        "tallies": [[*pattern(), "--forms"] for _ in range(10)],
    }


def make_day():
    vocabulary = make_vocabulary()
    zipf = list(itertools.accumulate(1 / (rank + 1.5) ** 1.02 for rank in range(len(vocabulary))))
    sizes = [560_000] + [int(30_000 + 170_000 * rng.random() ** 1.6) for _ in range(99)]
    rng.shuffle(sizes)
    books, casts = zip(*(make_book(size, vocabulary, zipf) for size in sizes))
    os.makedirs("shelf", exist_ok=True)
    for number, words in enumerate(books):
        with open(f"shelf/novel-{number:03}.txt", "w", encoding="utf-8") as file:
            file.writelines(typeset(words))
    with open("queries.json", "w") as file:
        json.dump(make_queries(books, [name for cast in casts for name in cast]), file)


def run(program, arguments):
    """Returns the seconds that a run took, and a digest of its exit code and output."""
    with open("out", "w+b") as out:
        actions = [(os.POSIX_SPAWN_DUP2, out.fileno(), stream) for stream in (1, 2)]
        start = time.perf_counter()
        child = os.posix_spawn(program, [program, *arguments], {}, file_actions=actions)
        _, status = os.waitpid(child, 0)
        seconds = time.perf_counter() - start
        out.seek(0)
        digest = hashlib.sha1(out.read()).digest()
    os.remove("out")
    return seconds, (status, digest)


def main(folder, *programs):
    programs = [os.path.abspath(program) for program in programs]
    os.makedirs(folder, exist_ok=True)
    os.chdir(folder)
    if not os.path.exists("queries.json"):
        make_day()
    with open("queries.json") as file:
        queries = json.load(file)

    times = collections.defaultdict(lambda: collections.defaultdict(list))
    for _ in range(ROUNDS):
        for _, (number, program) in itertools.product(range(INDEXINGS_IN_ROUND), enumerate(programs)):
            seconds, (status, _) = run(program, ["index", "shelf", "-o", f"{number}.idx"])
            assert status == 0
            times["indexing"][number].append(seconds)
        for kind, commands in queries.items():
            totals = [0.0] * len(programs)
            for command, *operands in commands:
                answers = set()
                for number, program in enumerate(programs):
                    seconds, answer = run(program, [command, f"{number}.idx", *operands])
                    totals[number] += seconds
                    answers.add(answer)
                assert len(answers) == 1, f"the programs disagree on {command} {operands}"
            for number, total in enumerate(totals):
                times[kind][number].append(total)

    print(f"{'median ms':14}" + "".join(f"{os.path.basename(name):>10}" for name in programs))
    rows = {kind: [statistics.median(row[number]) for number in row] for kind, row in times.items()}
    rows["all queries"] = [sum(column) for column in zip(*(rows[kind] for kind in queries))]
    for kind, row in rows.items():
        label = f"{len(queries[kind])} {kind}" if kind in queries else kind
        print(f"{label:14}" + "".join(f"{seconds * 1000:10.0f}" for seconds in row))


main(*sys.argv[1:])
