# Reviews

## 2027-01-09, at 1ffbc5f

**No bug was found in a rank, a score, a swap or the choice of the best.** One line of NOTES.md
doesn't match the program, harmlessly, and there are five cases for the owner to decide.

### What was tried
- `compare` and `tune` against a separate model, written for this review, on 500 generated knowledge
  bases. They had many ties, empty fields, archived articles, several scripts, and the extremes of
  article numbers, weights, `times`, `--top` and `--words`. All 1,000 runs, with 7,962 swaps, gave
  the model's exit code and output, apart from spacing, which wasn't compared.
- Odd files: cut short, the wrong way round, through a pipe, CR LF, byte-order marks, other
  encodings, repeated or nested `archived`, and control characters. Odd spellings of numeric options.
- A full disk and a closed output (exit 3), and killing the Go process in mid-run (exit 101, with a
  message, and no summary).
- Size: 100,000 articles with 200 questions (`compare` 23 s, `tune` 34 s), 1.5 million short
  articles, a 287 MB article, a 3,000-word query, 100,000 good answers, 50,000 queries, and 426,879
  swaps for one query. None of the others took over 18 s.

### A small mismatch
NOTES.md says that an article number is written "with no point or exponent". So an article with
`"number": 1.0` should be refused, as `"good": [101.0]` is in a saved query. It's read as #1.

### For the owner to decide
1. **An emoji in a query can put an unrelated article first.** Add this to the demo's articles:

       {"number":113,"title":"Thank you all ❤️","body":"The summer party was a great success.","archived":false}

   A search for "⚠️ vpn" then gives #113 first (3.290513), above "Set up the VPN" (2.531233). Both
   emoji end in the invisible mark U+FE0F, which counts as a rare word by itself. That follows
   NOTES.md, and you chose to keep the old word splitting. But the limit that you accepted was a
   missed word ("vpn" does miss "⚠️VPN outage"), and not a wrong first result.
2. **Some text isn't found by the word that a reader sees in it.** Each of these gives "No article
   matches.": "密码" for the title "如何重置密码", "οδος" for "ΟΔΟΣ", "café" for a "Café" written with a
   combining accent, and "password" for one with a soft hyphen in it. This follows NOTES.md too, but
   README.md's limits don't warn of it. It matters if any articles are in such text.
3. **`--words N` can print N + 1 rows, where the ticket says "just the N words".** The extra one is
   `(other)`, as README.md's example shows. This is the open question in NOTES.md.
4. **A mistyped good answer silently drops a query from `tune`.** With the demo's articles,
   `{"query":"reset","good":[103]}` and `{"query":"expenses","good":[1090]}`, it names a best from
   the first query alone. It says "1 judged, 1 skipped", but not which, and a query with no good
   answer is counted in the same way. That's as specified, and `must` or `compare` would show it.
5. **`must` doesn't protect a query that was already beyond `--top`.** With the demo's articles,
   `{"query":"reset password","good":[103]}` and `{"query":"reset a password","good":[104],"must":true}`,
   `tune --top 1 --title-weight 2` names a best that drops #104 from 2 to 3, with 0 worse and
   0 broken. That's as specified, since misses are all equal, but nothing says that the query is a miss.

### What's called proved
In a scratch copy, six slips were made at once, and `stet prove` still passed:
- A query's words were sorted, so a table wasn't in the query's order.
- `compare` explained swaps only with `--brief`.
- `compare` ran the first saved query in place of each one.
- A listed word's counts were the article's lengths.
- `search` printed its results in reverse.
- `--lengths exact` used the one-byte code.

The committed program has none of them. README.md read as if the proofs ruled some of them out, so
the next commit corrects it.

## 2027-01-09, at 629cb03

**No bug was found.** This review looked where the one above didn't. It has two more cases for the
owner to decide. The five above are still open.

### What was tried
- Spacing: all 16 given cases match byte for byte. So did the columns of 7,660 swap tables, laid out
  separately, whose words had wide characters and combining marks.
- 25 knowledge bases of real prose, with some articles there twice. Without `--words`, `compare` and
  `tune` print just what the build from before that ticket (290e13d) prints. Shuffling the articles
  and deleting the archived ones changed nothing. For weights of many digits, 54 of `tune`'s rows
  were given to `search`, and their quality and counts followed from its places.
- Both sides of every edge of the one-byte code, up to 122,881 words, against the formula.
- The command line: words that look like options or commands, an empty query, bytes that aren't
  UTF-8, and options that are repeated, or that clash from either side of the command's name.
- Files: empty, reached through links, there twice over, an article inside another's body, very deep
  ignored fields, and the program piped into itself. An articles file that was replaced by a rename
  during a run gave the first file's report. One that was emptied while being read gave exit 2.
- Running it: through a link, from another folder, with no environment, 40 at once, suspended for
  35 s, interrupted, and with a slow or non-blocking reader. No process was left behind.
- Size: 50,000 queries of rare words on 100,000 articles (`compare --brief`, 10 s), and 400
  candidates for 200 questions on 20,000 articles (`tune` 82 s, where one `compare` took 6 to 8 s).

### For the owner to decide
1. **An apostrophe in a plain English question can put the wrong article first.** With the demo's
   articles as they are, a search for "VPN won't connect" gives "Working abroad" (3.813656) above
   "Set up the VPN" (2.413555). The "t" of "won't" counts as a rare word, and matches the "t" of
   "aren't". The old search splits it in the same way, but has the VPN article first, so this query
   gets worse with the default settings. It follows NOTES.md, and you chose to keep the word
   splitting. But employees save whole questions, and README.md's limits don't warn of it. It'll
   matter less if many of your articles have such contractions.
2. **Rounding alone can make `tune` name a best.** Take articles 1 to 9, with empty titles, and
   bodies of 64, 66, 65, 64, 64, 65, 64, 64 and 64 words. The first three start with "a", the rest
   with "b", and every other word is "x". With `{"query":"a","good":[3]}` and
   `{"query":"b","good":[6]}`, the places go from 3 and 3 to 2 and 6. Both means are exactly 1/3, but
   they're rounded to 0.333333 and 0.333334, so it names a best and exits with 0, not 4. That's the
   rounding that you asked for. It matters only if something acts on `Best:` without looking at the
   size of the lead.

Too small to count: `tune --help` lists `--compat`, which `tune` refuses. A renamed copy of the
program needs main.foreign renamed to match, and its error message says which folder it wants.
