# truelengths

Ranks a knowledge base's articles by BM25 over combined, weighted fields and true lengths, and
explains how that differs from the older Go search in oldsearch/. That one keeps each length in one
byte, and scores titles and bodies separately. It still splits and counts the words. `tune` says
which settings answer your saved questions best.

Build it with `stet build`, which needs Go 1.23 or later and a C compiler. The program is tmp/main,
and needs the folder main.foreign beside it.

## Searching

    $ tmp/main search demo/articles.jsonl reset password
    rank     score  article  title
       1  4.137597     #103  Locked out of your account
       2  2.423626     #102  Password rules
       3  2.126724     #104  Reset a meeting room screen

The articles file has one JSON object on each line. All four fields are required, and any others
are ignored. The `number` is written with no point, so 1.0 is refused.

    {"number": 108, "title": "Annual leave", "body": "Book your days…", "archived": false}

## Comparing saved queries

Each line of the queries file has a `query`, and may list the articles that are known to be `good`
answers. demo/queries.jsonl has more to try.

    $ echo '{"query": "reset password", "good": [103, 105]}' > tmp/queries.jsonl
    $ tmp/main compare demo/articles.jsonl tmp/queries.jsonl
    == reset password
    old  new  old score  new score  article  title
      2    1   4.999391   4.137597     #103  Locked out of your account
      1    2   6.310402   2.423626     #102  Password rules
      3    3   3.291250   2.126724     #104  Reset a meeting room screen
    Good answer #103 moved up from 2 to 1.
    Good answer #105 is archived.

    #103 passed #102. Enough alone: combined fields.
      word      in #103  in #102  old #103  old #102  new #103  new #102       gain
      reset         0+3      0+0  3.039547  0.000000  2.221377  0.000000  -0.818170
      password      0+2      1+1  1.959844  6.310402  1.916220  2.423626  +3.843152
      (all)        5+26     2+20  4.999391  6.310402  4.137597  2.423626  +3.024982
      (coded)      5+26     2+20

    The top 10 changed for 1 of 1 query.
    Good answers: 1 moved up, 0 moved down, 0 stayed, 1 not found.

A swap is reported when an article in the new top 10 has passed one in the old top 10.
- `Enough alone` names each change that would cause the swap if it were the only one made.
- `0+3` is no uses in the title and three in the body.
- `gain` is how much the word added to the first article's lead, or took from it.
- `(all)` has the true lengths and the whole scores, and `(coded)` the lengths that the old search saw.

Here the old search gave "password" in a short title more than both words in a body.

### Just the words that mattered

A whole question gives every swap a long table. With `--words N`, `compare` and `tune` list just
each swap's N words with the largest gain, largest first. The sign doesn't count, so -0.8 comes
before +0.3. Gains of the same size are in the query's order.

    $ echo '{"query": "How do I reset my password?"}' > tmp/question.jsonl
    $ tmp/main compare demo/articles.jsonl tmp/question.jsonl --words 1
    == How do I reset my password?
    old  new  old score  new score  article  title
      2    1   4.999391   4.137597     #103  Locked out of your account
      1    2   6.310402   2.423626     #102  Password rules
      3    3   3.291250   2.126724     #104  Reset a meeting room screen

    #103 passed #102. Enough alone: combined fields.
      word      in #103  in #102  old #103  old #102  new #103  new #102       gain
      password      0+2      1+1  1.959844  6.310402  1.916220  2.423626  +3.843152
      (other)       0+3      0+0  3.039547  0.000000  2.221377  0.000000  -0.818170
      (all)        5+26     2+20  4.999391  6.310402  4.137597  2.423626  +3.024982
      (coded)      5+26     2+20

    The top 10 changed for 1 of 1 query.

`(other)` is the total of the words that are left out, so that the scores still add up to `(all)`.
It's only there if they scored something. Being a total, its gain can be larger than a listed word's.

## Choosing the settings

`tune` tries every mix of `--lengths`, `--fields` and the title weights 2, 1, 4, 0.5 and 8 on the
saved queries. Giving one of the three scoring options fixes that part. A saved query may say how
many `times` it's asked (1 to 1000000, default 1), and that it `must` not get worse (default false).

    $ cat demo/tuning.jsonl
    {"query": "reset", "good": [103], "times": 9}
    {"query": "expenses", "good": [109], "must": true}
    {"query": "password", "good": [103], "times": 3}
    {"query": "reset password", "good": [102]}
    {"query": "leave"}
    $ tmp/main tune demo/articles.jsonl demo/tuning.jsonl --lengths exact --fields combined --weights 0.5,1,2 --brief
    Queries: 4 judged, 1 skipped.
     quality  found  better  worse  broken  options
    0.571429      4       0      0       0  --compat
    0.928571      4       2      2       1  --lengths exact --fields combined --title-weight 0.5
    0.857143      4       1      1       0  --lengths exact --fields combined --title-weight 2
    0.821429      4       1      2       1  --lengths exact --fields combined --title-weight 1
    Best: --lengths exact --fields combined --title-weight 2

    == reset password
    Fell from 1 to 2.

A query is judged if one of its good answers is a live article, and otherwise skipped. Its place is
the best rank among its good answers. It's a miss if that's beyond `--top`, or none of them matches.
- `quality` is the mean of 1/place, or 0 for a miss, weighted by `times`.
- `found` counts the judged queries that aren't misses.
- `better` and `worse` compare places with the old search's, which is the first row. Misses are all
  equal, so a query that was already a miss can't get worse.
- `broken` counts the `must` queries that are worse.

The best is the first candidate that breaks nothing and whose quality is at least 0.000002 above
the old search's. A smaller lead could come from rounding alone. If there's none, it prints
`Best: --compat`. Then come the queries that get worse with the best, or else with the first
candidate. Without `--brief`, each has one swap, explained as `compare` does.

### Warnings

Between `Queries:` and the table, `tune` warns of saved queries that count for less than you'd
expect. The warnings change no judging and no exit code, and `--brief` keeps them.

    $ echo '{"query": "reset password", "good": [103]}' > tmp/doubtful.jsonl
    $ echo '{"query": "reset a password", "good": [104], "must": true}' >> tmp/doubtful.jsonl
    $ echo '{"query": "expenses", "good": [1090], "times": 5}' >> tmp/doubtful.jsonl
    $ tmp/main tune demo/articles.jsonl tmp/doubtful.jsonl --top 1 --lengths exact --fields combined --title-weight 2
    Queries: 2 judged, 1 skipped.
    Line 2: this must query is already a miss, so it isn't protected.
    Line 3: good answer #1090 isn't a live article.
     quality  found  better  worse  broken  options
    0.000000      0       0      0       0  --compat
    0.500000      1       1      0       0  --lengths exact --fields combined --title-weight 2
    Best: --lengths exact --fields combined --title-weight 2

- Each good answer that's archived or unknown is named, once for its query, whether that's judged
  or skipped.
- Each `must` query that the old search misses is named, since it can fall further without counting
  as broken. Here the best drops #104 from 2 to 3.

The warnings are in the file's order. Within a query, its good answers come first, as it lists them.
Lines are numbered from 1, counting blank ones.

## Options

| Option | Default | Meaning |
|-|-|-|
| `--top N` | 10 | How many results to look at |
| `--lengths exact\|coded` | exact | True lengths, or the old one-byte code |
| `--fields combined\|separate` | combined | One BM25 score, or one for each field |
| `--title-weight X` | 2 | What the title counts for, from 0.001 to 1000, where the body is 1 |
| `--compat` | | The old settings: coded, separate and 2. It can't be used with those three options, or with `tune` |
| `--weights X,Y` | 2,1,4,0.5,8 | For `tune`: the title weights to try. It can't be used with `--title-weight` |
| `--words N` | all | For `compare` and `tune`: list just the N words with the largest gain in each swap. N is at least 1 |
| `--brief` | | For `compare` and `tune`: leave out the swaps |

It exits with 2 for a wrong option or input, and with 3 if output was lost. 1 means that the
compatibility settings didn't give the old ranking, which is a bug. `tune` also exits with 2 if no
query is judged or a `must` query would be skipped, and with 4 if its report says `Best: --compat`.

## Limits

- **Something that means nothing can count as a rare word, and put the wrong article first,** even
  where the old search didn't. In the demo, the old search ranks "Set up the VPN" first for each of
  these, and the default settings don't:
  - **An unimportant word.** "VPN is so slow" ranks "Working abroad" first, since it's one of only
    two articles that have "so".
  - **The "t" of "won't".** "VPN won't connect" does too, since that article has the "t" of "aren't".
  - **An emoji's invisible mark.** If you add an article with the title "Thank you all ❤️", then
    "⚠️ vpn" ranks it first. Both emoji end in U+FE0F, which is a word by itself.
- **A search can miss a word that a reader sees.**
  - **Inside Chinese text,** which has no spaces to split it at: "密码" misses "如何重置密码".
  - **With a Greek final sigma:** "οδος" misses "ΟΔΟΣ", which is counted as "οδοσ".
  - **With a combining accent:** "café" misses a "Café" that's written with "e" and then U+0301.
  - **With a soft hyphen:** "password" misses one that has U+00AD between "pass" and "word".
- **A word right after an emoji may not be found.** A search for "vpn" misses "⚠️VPN outage". That
  emoji ends in an invisible mark, U+FE0F, which the old module counts as part of the next word.
- **A word that nearly every article has hardly ranks them.** Scores have six places. When all of
  100,000 articles had a word, a search for it alone gave just seven different scores, so article
  numbers mostly decided the order.

## What's proved, and what isn't

The proofs cover how one query is ranked, compared and explained, and how `tune` judges and chooses.
For every rule below, these parts are only tested:
- **Input:** reading the files and the command line, and running each query that was asked for.
- **The Go code,** which splits and counts the words. The proofs take its answers as given.
- **The scoring formula:** BM25, rarities, averages, the one-byte code, and what each setting does
  to a score.
- **Printing:** that a report shows all that was worked out, correctly and in order.

The proofs don't rule out a crash.

**Proved**
- **Order.** Higher scores come first, and equal scores are in order of article number. That holds
  for a search, and for both the old and the new ranks in a comparison.
- **Nothing is missed.** A search or a comparison has each article that the Go code lists for a word
  of the query, once, and no other. Cutting that list to `--top` is only tested.
- **Archived articles don't appear.** No article that was read as archived is in a search's results
  or a comparison's, whatever the Go code returns.
- **Nor are they counted.** The Go code is given all the live articles, and no others. A search
  takes its word counts and lengths from that code, and its rarities from those counts and the
  number of live articles. That no count is left out of a score, or used twice, is only tested.
- **Old results.** A comparison's old ranks and scores are the ones that the Go code returned.
- **Swaps.** When `compare` explains a query, each swap for the given `--top` gets one table, and
  nothing else does. A change counts as `Enough alone` exactly when it would put the two articles in
  their new order by itself. That it explains every query, unless given `--brief`, is only tested.
- **Explanations.** The words' shares of an article's old and new scores add up exactly to the
  scores that it was ranked by, and no part of a score is put down to another word. The counts
  beside them, such as `0+3`, are only tested.
- **The words in a table.** `--words N` picks N words, or all if there are fewer, with the largest
  gain first. No word that's left out has a larger gain, up or down. The picked words and `(other)`
  add up to the whole scores, and there's no `(other)` unless it's needed for that. Without
  `--words`, none is left out. Making the list to pick from, with each of the query's words once and
  in the query's order, is only tested.
- **Good answers.** In a comparison, a good answer counts as moved up, moved down or stayed exactly
  when it did. One that isn't found gets the right reason. The totals are only tested.
- **Options.** The scoring options give the settings in the table above, and `search` and
  `compare` rank by those. That `compare`'s new ranks are the same as `search`'s is only tested.
- **Tuning.** The saved queries with a live good answer are judged, and no others. Each candidate
  has one row. A row is judged by where `search`, with the row's settings, ranks each query's
  highest good answer. Its quality and counts follow from those places as described above. Rows go
  by falling quality, and then by fewer worse queries.
- **The best.** It's the first row whose quality is at least 0.000002 above the old search's, and
  that makes no `must` query worse. There's a best whenever such a row exists. It would still beat
  the old search if neither the points nor the qualities were rounded. A `must` query that was
  already a miss can fall further without counting as worse.
- **Warnings.** `tune` has one for each good answer that isn't a live article, and for each `must`
  query that the old search misses. It has no others, and they go by line number. So a row with
  0 broken never lowers a `must` query that has no warning. Numbering the lines, the order within
  a query, and that a repeated number is named once, are only tested.

**Checked on every run:** `compare` checks that the compatibility settings give the Go module's
exact order and scores for each saved query, and so does a `search` with those settings. `tune`
checks each judged query. It's proved that none returns a ranking without passing that check, and
that the program exits with 1 if it fails.

**Also only tested**
- The compatibility settings agree with the Go module on generated articles, on 20,000 at once, and
  at sizes where the last bit of a logarithm matters.
- With a large `--top`, explaining swaps takes little memory, and time only for those it prints.
- Deleting the archived articles changes no score, and nothing in `tune`'s report. The proofs don't
  show that the Go code gives the same counts each time that it gets the same articles.
- Which candidates `tune`'s options give, the order of rows that tie, and that a row's printed
  options read back as its settings.
- Which worse queries `tune` lists, their order, and that each one's swap is one that `compare` prints.
- `--words` changes nothing in a report but the rows of words and the widths of their columns.
- All that the commands print is what a plain model prints (src/model.tests), for generated
  articles, queries and values of `--top` and `--words`, and seven mixes of the scoring options
  (twelve for `tune`).
- No number in a report has a thousands separator.
- The exit codes other than 1.

With 100,000 articles (130 MB), a search took about 9 seconds, nearly all of it to count the words.
Comparing 1,000 queries took about 45 seconds and 1 GB of memory. On a similar input, `tune` tried
its 20 candidates in about 1.5 times as long as one `compare` took.
