# Notes

## Open questions
- **Did the old search use archived articles?** SPEC.md doesn't say. If it did, two of its rules
  would conflict: the compatibility settings couldn't give the old order without letting archived
  articles back in. So the old module skips them too, and both rules hold under every setting.
- **What are the old module's exact formula and length code?** No old code was given, so
  oldsearch/ was written from SPEC.md's description. If the real one differs, the compatibility
  settings have to follow it.
- **Is it a swap when both articles enter the top results, or both leave them?** With `--top 2`, if
  1 2 3 4 becomes 4 3 2 1, the table shows all four, but "4 passed 3" and "2 passed 1" aren't
  reported. Rule 5 is read as README.md defines a swap: one in the new top passes one in the old.
  On generated articles, that left a quarter of the table's reversed pairs unexplained. Reporting
  them all would make the report about a third longer.
- **Should a word right after an emoji be found?** A search for "vpn" misses "⚠️VPN outage". That
  emoji ends in an invisible mark, U+FE0F, which the old module counts as part of the next word.
  SPEC.md keeps the old counts, so this stays. Changing it would change the old order too.
- **Are six places enough for a word that nearly every article has?** When all of 100,000 articles
  had a word, a search for it alone gave just seven different scores, so article numbers mostly
  decided the order. More places would let true lengths decide, but the scores would print longer.

## Rules that must always hold
1. With the compatibility settings on, I get exactly the old order.
2. A higher score comes first, and equal scores are in order of article number.
3. An archived article never appears in my results.
4. An archived article never changes how rare a word is, or anything else about a score.
5. Every swap in the results that I look at is reported, and nothing else is called a swap.
6. An explanation's words add up to the scores that decided the order.
7. A good answer is only said to have moved up if it did.

## Other rules that a user would notice
- A word is a run of letters, digits and combining marks, in lower case. There's no stemming, no
  list of stop words and no Unicode normalization, since the old counts are kept.
- An article matches if it has any word of the query. A word that's repeated in a query counts once.
- BM25 uses k1 = 1.2 and b = 0.75. A word that n of N live articles have has a rarity of
  ln(1 + (N - n + 0.5) / (n + 0.5)), and with separate fields n is counted for each field.
- With combined fields, the title's weight multiplies both its counts and its length.
- The one-byte code keeps a length's four highest bits. Average lengths are always the true ones.
- Each word's score is rounded to six places, so scores are equal exactly when they print alike.
  With separate fields, each field's is. A rarity uses Go's logarithm, and is first rounded to a
  32-bit float.
- Article numbers are whole numbers from 0. A file that uses one twice is refused, even if one of
  the two articles is archived.
- Blank lines in either file are skipped. An unknown field in a saved query is refused.
- A good answer's ranks are among all the matches, whatever `--top` is. One that's listed twice for
  a query counts once. One that's archived, unknown or has none of the words counts as not found.
- Good answers that move down don't change the exit code.
