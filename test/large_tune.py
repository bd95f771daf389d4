#!/usr/bin/env python3
"""Runs tune on many articles and queries, and checks its rows against search and its time."""
import random
import resource

from helpers import article, millionths, run, save, text_maker

rng = random.Random(1)
text = text_maker(rng, 2000)


def timed(*arguments):
    """Returns what the program printed, and the processor time that it took."""
    start = resource.getrusage(resource.RUSAGE_CHILDREN).ru_utime
    output = run(*arguments)
    return output, resource.getrusage(resource.RUSAGE_CHILDREN).ru_utime - start


def half_up(numerator, denominator):
    return (2 * numerator + denominator) // (2 * denominator)


articles = [
    article(
        number,
        title=text(rng.randrange(8)),
        body=text(rng.randint(5, 60)),
        archived=rng.random() < 0.1,
    )
    for number in rng.sample(range(3000), 3000)
]
live = [one for one in articles if not one["archived"]]
queries = [
    {
        "query": " ".join(rng.sample(answer["body"].split(), 3)),
        "good": [answer["number"], rng.randrange(3000)],
        "times": rng.choice([1, 7, 1_000_000]),
    }
    for answer in rng.sample(live, 1500)
]
save("articles", articles)
save("live", live)
save("queries", queries + [{"query": "w0"}] * 1000)

report, tune_time = timed("tune", "articles", "queries")
assert report.startswith("Queries: 1500 judged, 1000 skipped.\n"), report[:200]
assert report == run("tune", "live", "queries")

# Each good answer that isn't live is named, and no other.
live_numbers = {one["number"] for one in live}
warnings = [
    f"Line {line}: good answer #{number} isn't a live article."
    for line, saved in enumerate(queries, 1)
    for number in saved["good"]
    if number not in live_numbers
]
assert warnings and warnings == [line for line in report.splitlines() if line.startswith("Line ")]

# Twenty candidates take far less than twenty comparisons.
save("queries", queries)
_, compare_time = timed("compare", "articles", "queries", "--brief")
assert tune_time < 6 * compare_time, (tune_time, compare_time)

# Each row's numbers follow from what search prints for its options. A miss has the place 201.
few = queries[:3]
save("queries", few)
old_places = None
report = run("tune", "articles", "queries", "--top", "200")
rows = [line for line in report.splitlines() if " --" in line and not line.startswith("Best: ")]
assert len(rows) == 21  # The old search, and then each candidate.
for quality, found, better, worse, _, *options in map(str.split, rows):
    places = []
    for saved in few:
        printed = run("search", "articles", saved["query"], "--top", "200", *options)
        results = printed.splitlines()[1:]
        ranks = [int(row[0]) for row in map(str.split, results) if int(row[2][1:]) in saved["good"]]
        places.append(min(ranks, default=201))
    old_places = old_places or places
    points = [half_up(1_000_000, place) if place <= 200 else 0 for place in places]
    earned = sum(own * saved["times"] for own, saved in zip(points, few))
    assert millionths(quality) == half_up(earned, sum(saved["times"] for saved in few))
    assert int(found) == sum(place <= 200 for place in places)
    assert int(better) == sum(place < old for place, old in zip(places, old_places))
    assert int(worse) == sum(place > old for place, old in zip(places, old_places))
assert len({row.split()[0] for row in rows}) > 5, "the sample should tell the candidates apart"
