# Notes

## Open questions
- **Did the old search use archived articles?** SPEC.md doesn't say. If it did, two of its rules
  would conflict: the compatibility settings couldn't give the old order without letting archived
  articles back in. So the old module skips them too, and both rules hold under every setting.
- **What are the old module's exact formula and length code?** No old code was given, so
  oldsearch/ was written from SPEC.md's description. If the real one differs, the compatibility
  settings have to follow it.

## Rules that must always hold
1. With the compatibility settings on, I get exactly the old order.
2. A higher score comes first, and equal scores are in order of article number.
3. An archived article never appears in my results.
4. An archived article never changes how rare a word is, or anything else about a score.
5. Every swap in the results that I look at is reported, and nothing else is called a swap.
6. An explanation's words add up to the scores that decided the order.
7. A good answer is only said to have moved up if it did.
