# truelengths

This command is for whoever looks after a company's internal search, and wants to change how it
ranks articles without making employees' questions harder to answer. It tries a new ranking on the
questions that you've saved, shows which results swap places and why, and picks the settings that
answer those questions best.

Both rankings use BM25, a common formula that favors rare words and short articles. The old search,
which is the Go module in oldsearch/, rounds each length to fit a one-byte code, and scores titles
and bodies separately. The new one uses true lengths, and scores the title and the body together.
The Go module still splits and counts the words for both.

## Getting started

Build it with `stet build`, which needs Go 1.23 or later and a C compiler. The program is tmp/main,
and needs the folder main.foreign beside it. The examples on this page run as shown from the
project's top folder.

It reads two files, each with one JSON object on every line. The first has your **articles**, as
demo/articles.jsonl does. All four fields are required, and any others are ignored. The `number` is
written with no point, so 1.0 is refused.

    {"number": 108, "title": "Annual leave", "body": "Book your days…", "archived": false}

The second has your **saved queries**, as demo/queries.jsonl does. Each has a `query`, and may list
the articles that are known to be `good` answers.

### 1. See what changes, with `compare`

`compare` ranks each saved query in the old way and the new, and says what became of its good
answers.

    $ echo '{"query": "reset password", "good": [103, 105]}' > tmp/queries.jsonl
    $ tmp/main compare demo/articles.jsonl tmp/queries.jsonl
    == reset password
    old  new  old score  new score  article  title
      2    1   4.999391   4.137597     #103  Locked out of your account
      1    2   6.310402   2.423626     #102  Password rules
      3    3   3.291250   2.126724     #104  Reset a meeting room screen
    Good answer #103 moved up from 2 to 1.
    Good answer #105 is archived.

    #103 passed #102. Enough alone: combined fields.
      word      in #103  in #102  old #103  old #102  new #103  new #102       gain
      reset         0+3      0+0  3.039547  0.000000  2.221377  0.000000  -0.818170
      password      0+2      1+1  1.959844  6.310402  1.916220  2.423626  +3.843152
      (all)        5+26     2+20  4.999391  6.310402  4.137597  2.423626  +3.024982
      (coded)      5+26     2+20

    The top 10 changed for 1 of 1 query.
    Good answers: 1 moved up, 0 moved down, 0 stayed, 1 not found.

A swap is reported when an article in the new top 10 has passed one in the old top 10. Its table
has a row for each word of the query.
- `Enough alone` names each change that would cause the swap if it were the only one made.
- `0+3` means that the word isn't in the title, and is in the body three times.
- `gain` is how much the word added to the first article's lead, or took from it.
- `(all)` has the true lengths and the whole scores, and `(coded)` has the lengths that the old
  search saw.

Here the old search gave "password" in a short title more than both words in a body.

### 2. Choose the settings, with `tune`

Three options set the scoring: `--lengths`, `--fields` and `--title-weight`. `tune` tries every mix
of the first two with the title weights 2, 1, 4, 0.5 and 8. Giving one of the three fixes that part,
and this example tries just three mixes. A saved query may say how many `times` it's asked (1 to
1000000, default 1), and that it `must` not get worse (default false).

    $ cat demo/tuning.jsonl
    {"query": "reset", "good": [103], "times": 9}
    {"query": "expenses", "good": [109], "must": true}
    {"query": "password", "good": [103], "times": 3}
    {"query": "reset password", "good": [102]}
    {"query": "leave"}
    $ tmp/main tune demo/articles.jsonl demo/tuning.jsonl --lengths exact --fields combined --weights 0.5,1,2 --brief
    Queries: 4 judged, 1 skipped.
     quality  found  better  worse  broken  options
    0.571429      4       0      0       0  --compat
    0.928571      4       2      2       1  --lengths exact --fields combined --title-weight 0.5
    0.857143      4       1      1       0  --lengths exact --fields combined --title-weight 2
    0.821429      4       1      2       1  --lengths exact --fields combined --title-weight 1
    Best: --lengths exact --fields combined --title-weight 2

    == reset password
    Fell from 1 to 2.

A query is judged if one of its good answers is a live article, and otherwise skipped. Its place is
the best rank among its good answers. It's a miss if that's beyond `--top`, or none of them matches.
- `quality` is the mean of 1/place, or 0 for a miss, weighted by `times`.
- `found` counts the judged queries that aren't misses.
- `better` and `worse` compare places with the old search's, which is the first row. Misses are all
  equal, so a query that was already a miss can't get worse.
- `broken` counts the `must` queries that are worse.

The best is the first candidate that breaks nothing and whose quality is at least 0.000002 above
the old search's. A smaller lead could come from rounding alone. If there's none, it prints
`Best: --compat`. Then come the queries that get worse with the best, or else with the first
candidate. Without `--brief`, each has one swap, explained as `compare` does.

### 3. Search with those settings

Give `search` the options from the `Best:` line, and the words to look for. In the demo, the best
settings are also the defaults.

    $ tmp/main search demo/articles.jsonl reset password --lengths exact --fields combined --title-weight 2
    rank     score  article  title
       1  4.137597     #103  Locked out of your account
       2  2.423626     #102  Password rules
       3  2.126724     #104  Reset a meeting room screen

To get the old search's ranking, give `--compat` in their place.

## Shorter tables for long questions

A whole question gives every swap a long table. With `--words N`, `compare` and `tune` list just
each swap's N words with the largest gain, largest first. The sign doesn't count, so -0.8 comes
before +0.3. Gains of the same size are in the query's order.

    $ echo '{"query": "How do I reset my password?"}' > tmp/question.jsonl
    $ tmp/main compare demo/articles.jsonl tmp/question.jsonl --words 1
    == How do I reset my password?
    old  new  old score  new score  article  title
      2    1   4.999391   4.137597     #103  Locked out of your account
      1    2   6.310402   2.423626     #102  Password rules
      3    3   3.291250   2.126724     #104  Reset a meeting room screen

    #103 passed #102. Enough alone: combined fields.
      word      in #103  in #102  old #103  old #102  new #103  new #102       gain
      password      0+2      1+1  1.959844  6.310402  1.916220  2.423626  +3.843152
      (other)       0+3      0+0  3.039547  0.000000  2.221377  0.000000  -0.818170
      (all)        5+26     2+20  4.999391  6.310402  4.137597  2.423626  +3.024982
      (coded)      5+26     2+20

    The top 10 changed for 1 of 1 query.

`(other)` is the total of the words that are left out, so that the scores still add up to `(all)`.
It's only there if they scored something. Being a total, its gain can be larger than a listed
word's.

## Warnings from `tune`

Between `Queries:` and the table, `tune` warns of saved queries that count for less than you'd
expect. The warnings change no judging and no exit code, and `--brief` keeps them.

    $ echo '{"query": "reset password", "good": [103]}' > tmp/doubtful.jsonl
    $ echo '{"query": "reset a password", "good": [104], "must": true}' >> tmp/doubtful.jsonl
    $ echo '{"query": "expenses", "good": [1090], "times": 5}' >> tmp/doubtful.jsonl
    $ tmp/main tune demo/articles.jsonl tmp/doubtful.jsonl --top 1 --lengths exact --fields combined --title-weight 2
    Queries: 2 judged, 1 skipped.
    Line 2: this must query is already a miss, so it isn't protected.
    Line 3: good answer #1090 isn't a live article.
     quality  found  better  worse  broken  options
    0.000000      0       0      0       0  --compat
    0.500000      1       1      0       0  --lengths exact --fields combined --title-weight 2
    Best: --lengths exact --fields combined --title-weight 2

- Each good answer that's archived or unknown is named, once for its query, whether that's judged
  or skipped.
- Each `must` query that the old search misses is named, since it can fall further without counting
  as broken. Here the best drops #104 from 2 to 3.

The warnings are in the file's order. Within a query, its good answers come first, as it lists them.
Lines are numbered from 1, counting blank ones.

## Options and exit codes

| Option | Default | Meaning |
|-|-|-|
| `--top N` | 10 | How many results to look at |
| `--lengths exact\|coded` | exact | True lengths, or the old one-byte code |
| `--fields combined\|separate` | combined | One BM25 score, or one for each field |
| `--title-weight X` | 2 | What the title counts for, from 0.001 to 1000, where the body is 1 |
| `--compat` | | The old settings: coded, separate and 2. It can't be used with those three options, or with `tune` |
| `--weights X,Y` | 2,1,4,0.5,8 | For `tune`: the title weights to try. It can't be used with `--title-weight` |
| `--words N` | all | For `compare` and `tune`: list just the N words with the largest gain in each swap. N is at least 1 |
| `--brief` | | For `compare` and `tune`: leave out the swaps |

| Exit code | Meaning |
|-|-|
| 1 | The compatibility settings, which `--compat` gives, didn't produce the old ranking. That's a bug |
| 2 | An option or an input is wrong. For `tune`, that includes having no query to judge, or a `must` query that would be skipped |
| 3 | Some of the output was lost |
| 4 | `tune` found nothing better than the old search, so its report says `Best: --compat` |

## Limits

- **Something that means nothing can count as a rare word, and put the wrong article first,** even
  where the old search didn't. In the demo, the old search ranks "Set up the VPN" first for both of
  these, and the default settings rank "Working abroad" first:
  - "VPN is so slow", since that article is one of only two that have "so".
  - "VPN won't connect", since the "t" of "won't" matches the "t" of that article's "aren't".
- **Some emoji end in an invisible mark, U+FE0F, that counts as a letter.** "⚠️" and "❤️" both do.
  - By itself, the mark is a rare word. If you add an article with the title "Thank you all ❤️",
    then "⚠️ vpn" ranks it first, where the old search ranks "Set up the VPN" first.
  - Right before a word, it becomes part of that word. So "vpn" misses "⚠️VPN outage".
- **A search can miss a word that a reader sees.**
  - Chinese text has no spaces to split it at, so "密码" misses "如何重置密码".
  - A Greek final sigma is another letter, so "οδος" misses "ΟΔΟΣ", which is counted as "οδοσ".
  - With a combining accent, "café" misses a "Café" that's written with "e" and then U+0301.
  - With a soft hyphen, "password" misses one that has U+00AD between "pass" and "word".
- **A word that nearly every article has hardly ranks them.** Scores have six places. When all of
  100,000 articles had a word, a search for it alone gave just seven different scores, so article
  numbers mostly decided the order.

## Speed

With 100,000 articles (130 MB), a search took about 9 seconds, nearly all of it to count the words.
Comparing 1,000 queries took about 45 seconds and 1 GB of memory. On a similar input, `tune` tried
its 20 candidates in about 1.5 times as long as one `compare` took.

## What's proved, and what's only tested

The proofs cover how one query is ranked, compared and explained, and how `tune` judges and chooses.
They take the Go code's answers as given, and they don't rule out a crash. Reading the input, the
scoring formula and the printing are only tested.

### Proved
- **Order.** Higher scores come first, and equal scores are in order of article number, in a search
  and in both rankings of a comparison.
- **Matches.** A ranking has each article that the Go code lists for a word of the query, once, and
  no other. A comparison's old ranks and scores are the ones that the Go code returned.
- **Archived articles.** No article that was read as archived is in a ranking. The Go code is given
  all the live articles and no others. A search takes its counts and lengths from that code, and its
  rarities from those counts and the number of live articles.
- **Options.** The scoring options give the settings in the table of options, and `search` and
  `compare` rank by those.
- **Swaps.** When `compare` explains a query, each swap gets one table, and nothing else does. A
  change is `Enough alone` exactly when it would put the two articles in their new order by itself.
- **Explanations.** The words' shares add up exactly to the scores that an article was ranked by,
  and no share is put down to the wrong word.
- **`--words N`** picks the N words with the largest gain, up or down, or all if there are fewer,
  largest first. Those and `(other)` add up to the whole scores, and `(other)` is only there if it's
  needed for that. Without the option, no word is left out.
- **Good answers.** One counts as moved up, moved down or stayed exactly when it did, and one that
  isn't found gets the right reason.
- **Tuning.** Just the queries with a live good answer are judged. Each candidate has one row, whose
  numbers follow from where a search with its settings ranks those answers. Rows go by falling
  quality, and then by fewer worse queries.
- **The best** is the first row that leads the old search by 0.000002 or more and makes no `must`
  query worse, whenever there is one. It would still beat the old search if nothing were rounded.
- **Warnings.** `tune` finds every warning described above and no others, in order of line number.
  So a row with 0 broken can only lower a `must` query that has a warning.

### Checked on every run
The compatibility settings have to give the Go module's exact order and scores. That's checked for
each query that `compare` runs or `tune` judges, and for a `search` with those settings. It's proved
that none of them gets a ranking without passing the check, and that a failure exits with 1.

### Only tested
- **Input:** reading the files and the command line, numbering the lines, and running each query
  that was asked for.
- **Words:** how the Go code splits and counts them, and that a table picks from each of the query's
  words once, in the query's order.
- **Scores:** the whole formula, with its rarities, averages, one-byte code and settings, and that
  it uses each count once. The tests also show that the compatibility settings pass the check above,
  that `compare`'s new ranks are `search`'s, and that deleting the archived articles changes no
  score and nothing in `tune`'s report.
- **Reports:** that they show all that was worked out, correctly and in order. That includes cutting
  a ranking to `--top`, explaining every query unless given `--brief`, counts such as `0+3`, the
  totals, and that `--words` changes only the rows of words and the columns' widths.
- **Candidates:** which ones `tune` tries, the order of rows that tie, and that a row's printed
  options read back as its settings.
- **The rest of `tune`'s report:** which worse queries it lists, their order and their swaps, and
  the order of one query's warnings, with a repeated number named once.
- **Running:** the exit codes other than 1, and that with a large `--top`, swaps take little memory,
  and time only for those that are printed.

The tests in src/command_tests/ run whole commands, and compare their output on generated input
with a plain model's (src/model.tests). The scripts in test/ try large inputs and this page's
examples. `stet prove` runs the proofs, and `stet test --scripts` runs all of the tests.
