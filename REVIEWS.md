# Reviews

## 2027-01-09, at 1ffbc5f

**No bug was found in a rank, a score, a swap or the choice of the best.** One line of NOTES.md
doesn't match the program, harmlessly, and there are five cases for the owner to decide.

### What was tried
- `compare` and `tune` against a separate model, written for this review, on 500 generated knowledge
  bases. They had many ties, empty fields, archived articles, several scripts, and the extremes of
  article numbers, weights, `times`, `--top` and `--words`. All 1,000 runs, with 7,962 swaps, gave
  the model's exit code and output, apart from spacing, which wasn't compared.
- Odd files: cut short, the wrong way round, through a pipe, CR LF, byte-order marks, other
  encodings, repeated or nested `archived`, and control characters. Odd spellings of numeric options.
- A full disk and a closed output (exit 3), and killing the Go process in mid-run (exit 101, with a
  message, and no summary).
- Size: 100,000 articles with 200 questions (`compare` 23 s, `tune` 34 s), 1.5 million short
  articles, a 287 MB article, a 3,000-word query, 100,000 good answers, 50,000 queries, and 426,879
  swaps for one query. None of the others took over 18 s.

### A small mismatch
NOTES.md says that an article number is written "with no point or exponent". So an article with
`"number": 1.0` should be refused, as `"good": [101.0]` is in a saved query. It's read as #1.

### For the owner to decide
1. **An emoji in a query can put an unrelated article first.** Add this to the demo's articles:

       {"number":113,"title":"Thank you all ❤️","body":"The summer party was a great success.","archived":false}

   A search for "⚠️ vpn" then gives #113 first (3.290513), above "Set up the VPN" (2.531233). Both
   emoji end in the invisible mark U+FE0F, which counts as a rare word by itself. That follows
   NOTES.md, and you chose to keep the old word splitting. But the limit that you accepted was a
   missed word ("vpn" does miss "⚠️VPN outage"), and not a wrong first result.
2. **Some text isn't found by the word that a reader sees in it.** Each of these gives "No article
   matches.": "密码" for the title "如何重置密码", "οδος" for "ΟΔΟΣ", "café" for a "Café" written with a
   combining accent, and "password" for one with a soft hyphen in it. This follows NOTES.md too, but
   README.md's limits don't warn of it. It matters if any articles are in such text.
3. **`--words N` can print N + 1 rows, where the ticket says "just the N words".** The extra one is
   `(other)`, as README.md's example shows. This is the open question in NOTES.md.
4. **A mistyped good answer silently drops a query from `tune`.** With the demo's articles,
   `{"query":"reset","good":[103]}` and `{"query":"expenses","good":[1090]}`, it names a best from
   the first query alone. It says "1 judged, 1 skipped", but not which, and a query with no good
   answer is counted in the same way. That's as specified, and `must` or `compare` would show it.
5. **`must` doesn't protect a query that was already beyond `--top`.** With the demo's articles,
   `{"query":"reset password","good":[103]}` and `{"query":"reset a password","good":[104],"must":true}`,
   `tune --top 1 --title-weight 2` names a best that drops #104 from 2 to 3, with 0 worse and
   0 broken. That's as specified, since misses are all equal, but nothing says that the query is a miss.

### What's called proved
In a scratch copy, six slips were made at once, and `stet prove` still passed:
- A query's words were sorted, so a table wasn't in the query's order.
- `compare` explained swaps only with `--brief`.
- `compare` ran the first saved query in place of each one.
- A listed word's counts were the article's lengths.
- `search` printed its results in reverse.
- `--lengths exact` used the one-byte code.

The committed program has none of them. README.md read as if the proofs ruled some of them out, so
the next commit corrects it.
