#!/usr/bin/env python3
"""Checks that swaps cost only as much as those that are printed, however large --top is."""
import os
import signal
import subprocess

article_count = 60_000


def save_articles(is_long):
    """Lengths 16 and 17 share a code, so each short article passes every long one before it."""
    with open("articles", "w") as file:
        for number in range(article_count):
            body = "vpn" + " x" * (16 if is_long(number) else 15)
            file.write(f'{{"number": {number}, "title": "", "body": "{body}", "archived": false}}\n')
        # These make the word rare enough for the two lengths to score differently.
        for number in range(article_count, article_count + 1000):
            file.write(f'{{"number": {number}, "title": "", "body": "x", "archived": false}}\n')


def compare(*options):
    """Reads as far as the 1,000th swap. Returns how many it read, and the time and memory used."""
    command = [os.environ["PROGRAM"], "compare", "articles", "queries", *options]
    with subprocess.Popen(command, stdout=subprocess.PIPE) as process:
        swap_count = 0
        for line in process.stdout:
            swap_count += b" passed " in line
            if swap_count == 1000:
                break
        process.stdout.close()
        _, status, usage = os.wait4(process.pid, 0)
        exit_code = os.waitstatus_to_exitcode(status)
        assert exit_code == (-signal.SIGPIPE if swap_count == 1000 else 0), exit_code
    return swap_count, usage.ru_utime, usage.ru_maxrss


def expect_cheap(swap_count, *options):
    _, brief_time, brief_memory = compare("--brief", *options)
    found, time, memory = compare(*options)
    assert found == swap_count, (options, found)
    assert memory < 2 * brief_memory, (options, memory, brief_memory)
    assert time < 3 * brief_time + 1, (options, time, brief_time)


with open("queries", "w") as file:
    file.write('{"query": "vpn"}\n' * 3)

# All the others pass the first 200, which is 12 million swaps, or none with --compat.
save_articles(lambda number: number < 200)
expect_cheap(0, "--top", "1000000", "--compat")
expect_cheap(1000, "--top", "1000000")
