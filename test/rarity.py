#!/usr/bin/env python3
"""Checks the compatibility settings where the last bit of a logarithm decides a word's rarity.

For each of these sizes, the logarithm is almost exactly halfway between two 32-bit floats, and
Go's and Stet's fall on different sides. They're the smallest such sizes on x86-64.
"""
import os
import re
import subprocess


def run(*arguments):
    command = [os.environ["PROGRAM"], *arguments, "--compat", "--top", "100"]
    return subprocess.run(command, check=True, stdout=subprocess.PIPE, text=True).stdout


with open("queries", "w") as file:
    file.write('{"query": "vpn"}\n')

for article_count, holder_count in [(213_880, 69_636), (303_654, 59_549), (303_684, 29_319)]:
    with open("articles", "w") as file:
        for number in range(article_count):
            # The first hundred have many different scores, so that some round differently.
            uses = 2 + number if number < 100 else 1
            body = "vpn " * uses if number < holder_count else "x"
            file.write(f'{{"number": {number}, "title": "", "body": "{body}", "archived": false}}\n')

    compared = re.findall(r"^ *(\d+) +\d+ +(\S+) +\S+ +(#\d+)$", run("compare", "articles", "queries"), re.M)
    searched = re.findall(r"^ *(\d+) +(\S+) +(#\d+)$", run("search", "articles", "vpn"), re.M)
    assert len(compared) == 100
    assert searched == compared
