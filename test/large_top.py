#!/usr/bin/env python3
"""Checks that swaps cost only as much as those that are printed, however large --top is."""
import os
import random
import signal
import subprocess

from helpers import PROGRAM, article, save

article_count = 60_000
query_count = 3


def articles(is_long):
    """Lengths 16 and 17 share a code, so each short article passes every long one before it."""
    for number in range(article_count):
        yield article(number, "", "vpn" + " x" * (16 if is_long(number) else 15))
    # These make the word rare enough for the two lengths to score differently.
    for number in range(article_count, article_count + 1000):
        yield article(number, "", "x")


def compare(*options):
    """Reads as far as the 1,000th swap. Returns how many it read, and the time and memory used."""
    command = [PROGRAM, "compare", "articles", "queries", *options]
    with subprocess.Popen(command, stdout=subprocess.PIPE) as process:
        swap_count = 0
        for line in process.stdout:
            swap_count += b" passed " in line
            if swap_count == 1000:
                break
        process.stdout.close()
        _, status, usage = os.wait4(process.pid, 0)
        exit_code = os.waitstatus_to_exitcode(status)
        assert exit_code == (-signal.SIGPIPE if swap_count == 1000 else 0), exit_code
    return swap_count, usage.ru_utime, usage.ru_maxrss


def expect_cheap(swap_count, *options):
    _, brief_time, brief_memory = compare("--brief", *options)
    found, time, memory = compare(*options)
    assert found == swap_count, (options, found)
    assert memory < 2 * brief_memory, (options, memory, brief_memory)
    assert time < 3 * brief_time + 1, (options, time, brief_time)


save("queries", [{"query": "vpn"}] * query_count)

# All the others pass the first 200, which is 12 million swaps, or none with --compat.
save("articles", articles(lambda number: number < 200))
expect_cheap(0, "--top", "1000000", "--compat")
expect_cheap(1000, "--top", "1000000")

# A few articles fall or rise, by a few places or by very many.
rng = random.Random(1)
for long_ones in [
    {0},
    set(range(article_count - 1)),
    set(rng.sample(range(article_count), 20)),
    set(range(article_count)) - set(rng.sample(range(article_count), 20)),
    set(rng.sample(range(article_count - 20, article_count), 10)),
]:
    save("articles", articles(lambda number: number in long_ones))
    long_so_far, passed_counts = 0, []
    for number in range(article_count):
        if number in long_ones:
            long_so_far += 1
        else:
            passed_counts.append(long_so_far)
    for top in [article_count, rng.randrange(article_count // 2, article_count)]:
        in_old_top = sum(number < top for number in long_ones)
        swap_count = sum(min(passed, in_old_top) for passed in passed_counts[:top])
        expect_cheap(min(query_count * swap_count, 1000), "--top", str(top))
