#!/usr/bin/env python3
"""Checks the compatibility settings where the last bit of a logarithm decides a word's rarity.

For each of these sizes, the logarithm is almost exactly halfway between two 32-bit floats, and
Go's and Stet's fall on different sides. They're the smallest such sizes on x86-64.
"""
import re

from helpers import article, run, save

options = ["--compat", "--top", "100"]


def body(number, holder_count):
    # The first hundred have many different scores, so that some round differently.
    uses = 2 + number if number < 100 else 1
    return "vpn " * uses if number < holder_count else "x"


save("queries", [{"query": "vpn"}])
for article_count, holder_count in [(213_880, 69_636), (303_654, 59_549), (303_684, 29_319)]:
    numbers = range(article_count)
    save("articles", (article(number, "", body(number, holder_count)) for number in numbers))

    report = run("compare", "articles", "queries", *options)
    results = run("search", "articles", "vpn", *options)
    compared = re.findall(r"^ *(\d+) +\d+ +(\S+) +\S+ +(#\d+)$", report, re.M)
    searched = re.findall(r"^ *(\d+) +(\S+) +(#\d+)$", results, re.M)
    assert len(compared) == 100
    assert searched == compared
