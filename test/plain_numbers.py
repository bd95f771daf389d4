#!/usr/bin/env python3
"""Takes each kind of number in each report past 999, and checks that none has a separator."""
import re

from helpers import article, run, save


def check(command, exit_code, *parts):
    """The parts show that the report did reach such numbers."""
    report = run(*command.split(), exit_code=exit_code)
    separated = re.findall(r".*\d,\d.*", report)
    assert not separated, separated[0]
    for part in parts:
        assert re.search(part, report), (command, part)


# With true lengths, 3002 passes 3001. They come after 1000 others for "a", and after one for "b".
save("articles", [article(number, "a", "a") for number in range(1000, 2000)] + [
    article(3000, "b", "b " * 1000),
    article(3001, "", "a " + "b " * 1000 + "x " * 100),
    article(3002, "", "a " + "b " * 1000 + "x " * 30),
])
rising = {"query": "b", "good": [3002]}
falling = {"query": "b", "good": [3001], "must": True}
staying = {"query": "b", "good": [3000]}
skipped = {"query": "b", "good": [9999]}
save("queries", [rising, falling, staying, skipped] * 1000 + [
    {"query": "a", "good": [3001]},
    {"query": "absent", "good": [3001], "must": True},
])

options = "--top 2000 --lengths exact --fields separate --title-weight 1000"
check(f"search articles a b {options}", 0, r"\n   1 +\d{4}\.\d+ +#3000", r"\n1003 ")
check(
    f"compare articles queries {options}",
    0,
    "#3001 moved down from 1001 to 1002",
    r"b +0\+1000 +0\+1000",
    r"\(coded\) +0\+1024",
    "The top 2000 changed for 4001 of 4002 queries",
    "1000 moved up, 1001 moved down, 1000 stayed, 1001 not found",
)
check(
    f"tune articles queries {options}",
    4,
    "Queries: 3002 judged, 1000 skipped",
    "Line 4000: good answer #9999",
    "Line 4002: this must query",
    "3001 +1000 +1001 +1000 .* 1000\n",
    "Fell from 1001 to 1002",
)
