"""What the scripts in this folder share. Each runs the built program in an empty folder."""
import itertools
import json
import os
import subprocess

PROGRAM = os.environ["PROGRAM"]


def article(number, title, body, archived=False):
    return {"number": number, "title": title, "body": body, "archived": archived}


def save(name, records):
    with open(name, "w") as file:
        file.writelines(json.dumps(record) + "\n" for record in records)


def run(*arguments, exit_code=0):
    """Checks the program's exit code, and returns what it printed."""
    ran = subprocess.run([PROGRAM, *arguments], stdout=subprocess.PIPE, text=True)
    assert ran.returncode == exit_code, (arguments, ran.returncode)
    return ran.stdout


def millionths(score):
    return int(score.replace(".", ""))


def text_maker(rng, word_count):
    """Returns a function that makes a text of a given size, from the words w0, w1 and so on.

    As in real text, a few words are very common and most are rare.
    """
    words = [f"w{rank}" for rank in range(word_count)]
    weights = list(itertools.accumulate(1 / (rank + 1) for rank in range(word_count)))
    return lambda size: " ".join(rng.choices(words, cum_weights=weights, k=size))
