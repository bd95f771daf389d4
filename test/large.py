#!/usr/bin/env python3
"""Runs the built program on a large knowledge base, and on one very long article and query.

A number of articles and of queries can be given, to try a larger size by hand.
"""
import random
import sys

from helpers import article, millionths, run, save, text_maker

article_count, query_count = map(int, sys.argv[1:] or [20_000, 200])
rng = random.Random(1)
text = text_maker(rng, 50_000)

articles = [
    article(
        number,
        title=text(rng.randrange(12)),
        body=text(int(rng.lognormvariate(5, 1))),
        archived=rng.random() < 0.1,
    )
    for number in rng.sample(range(article_count), article_count)
]
articles.append(article(article_count, "", text(1_000_000)))
live = [one for one in articles if not one["archived"]]
queries = [{"query": text(rng.randint(1, 6))} for _ in range(query_count - 1)]
queries.append({"query": text(2000)})
save("articles", articles)
save("live", live)
save("queries", queries)

# Every rank is the old one under the compatibility settings.
report = run("compare", "articles", "queries", "--compat")
assert report.endswith(f"The top 10 changed for 0 of {query_count} queries.\n"), report[-200:]

# Deleting the archived articles changes nothing in the whole report.
report = run("compare", "articles", "queries")
assert " passed " in report
assert report == run("compare", "live", "queries")

# --words changes only the rows of words. It leaves out no larger gain, and the rows still add up.
cut_parts = run("compare", "articles", "queries", "--words", "3").split("\n\n")
assert any("(other)" in part for part in cut_parts)
for whole_part, cut_part in zip(report.split("\n\n"), cut_parts, strict=True):
    if not whole_part.startswith("#"):
        assert cut_part == whole_part
        continue
    whole, cut = ([line.split() for line in part.splitlines()] for part in [whole_part, cut_part])
    assert cut[:2] == whole[:2] and cut[-2:] == whole[-2:]
    largest = sorted(whole[2:-2], key=lambda row: -abs(millionths(row[-1])))[:3]
    assert [row for row in cut[2:-2] if row[0] != "(other)"] == largest
    for column in range(3, 8):
        assert sum(millionths(row[column]) for row in cut[2:-2]) == millionths(cut[-2][column])

# A word that nearly every article has gives many equal scores.
results = run("search", "articles", "w0", "--top", "9999999")
rows = [line.split() for line in results.splitlines()[1:]]
order = [(-float(row[1]), int(row[2][1:])) for row in rows]
assert order == sorted(order)
assert len({score for score, _ in order}) < len(order)
assert {number for _, number in order} == {
    one["number"] for one in live if "w0" in f"{one['title']} {one['body']}".split()
}
