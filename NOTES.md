# Notes

## Rules that must always hold
1. With the compatibility settings on, I get exactly the old order.
2. A higher score comes first, and equal scores are in order of article number.
3. An archived article never appears in my results, and never changes how rare a word is or anything
   else about a score. Deleting the archived articles changes nothing in `tune`'s report.
4. Every swap in the results that I look at is reported, and nothing else is called a swap.
5. An explanation's words add up to the scores that decided the order. Those that `--words` leaves
   out count through the `(other)` row.
6. A swap's table lists every word, in the query's order, unless I give `--words`. Then no word
   that's left out has a larger gain, up or down, than one that's listed. `--words` never changes a
   rank, a score, which swaps are reported, or which settings are named best.
7. A good answer is only said to have moved up if it did.
8. The options in a row of `tune`'s table, given to `search`, yield exactly the places that the row
   was judged by.
9. A candidate that's named best would still beat the old search if nothing were rounded, and makes
   no `must` query worse.
10. `tune`'s report names every good answer that isn't a live article, and every `must` query that
    the old search misses, and no others.

## Other rules that a user would notice

### The files
- An article number is a whole number from 0. It and `times` are written with no point or exponent.
  A file that breaks this, or gives two articles one number, is refused, even if they're archived.
- Blank lines in either file are skipped.
- An unknown field in a saved query is refused. A query that's on two lines counts as two.

### Words and scores
- A word is a run of letters, digits and combining marks, in lower case. There's no stemming, no
  list of stop words and no Unicode normalization.
- An article matches if it has any word of the query. A word that's repeated in a query counts once.
- The old search skips archived articles too.
- BM25 uses k1 = 1.2 and b = 0.75. A word that n of N live articles have has a rarity of
  ln(1 + (N - n + 0.5) / (n + 0.5)), and with separate fields n is counted for each field. A rarity
  uses Go's logarithm, and is rounded to a 32-bit float.
- With combined fields, the title's weight multiplies both its counts and its length.
- The one-byte code keeps a length's four highest bits. Average lengths are always the true ones.
- Each word's score is rounded to six places, so scores are equal exactly when they print alike.
  With separate fields, each field's is.

### `compare`
- It checks a saved query's `times` and `must`, but accepts a `must` query that `tune` would skip.
- A good answer's ranks are among all the matches, whatever `--top` is. One that's listed twice for
  a query counts once. One that's archived, unknown or has none of the words counts as not found.
- It exits with 0 even if good answers move down.

### `tune`
- It checks both files before it searches, and prints no report if it exits with 1 or 2.
- It rounds each query's points to six places, and then the quality, with halves going up. It
  compares and sorts by those rounded numbers, but `better` and `worse` go by places.
- Candidates are listed by falling quality, then fewer worse, then exact before coded, then combined
  before separate, then in the order of the weights.
- `--weights` takes numbers as `--title-weight` does, with commas and no spaces between them. A
  repeat is the same number however it's spelled, and counts where it's first listed.
- Worse queries are listed with the `must` ones first, then by most points lost multiplied by
  `times`, then in file order. Each one's swap is between the good answer with the best old rank and
  the article with the best new rank among those that passed it.

### The reports
- `--words` goes after the command's name, as `--brief` does. Its N is checked even with `--brief`.
- The `(other)` row is there exactly when a left-out word adds to an old or new score of either
  article, even if its gain is 0. It isn't one of the N, and always comes after them.
- No report has thousands separators.
