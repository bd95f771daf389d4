import ./catalog { Article }
import ./samples { Draft, Word, article, articles_of, index_of, text_of }

test "each share is what its word would score as a query of its own" (
  drafts: List<Draft>,
  query: List<Word>,
  settings: Settings,
) {
  index = index_of(articles_of(drafts))
  found = index.find(text_of(query))
  for position, term in found.terms {
    old_hits = index.old_hits(term.word)
    new_hits = index.find(term.word).rank(settings)
    for matched in found.matches {
      share = shares(found, matched, settings)[position]
      expect share.before
        == (old_hits.first_where(hit => hit.number == matched.number)?.score else 0)
      expect share.after
        == (new_hits.first_where(hit => hit.number == matched.number)?.score else 0)
    }
  }
}

// Checks that the second article passes the first, and returns why.
fn causes_of_swap(
  articles: [Article],
  query: Str,
  settings: Settings = Settings {},
) -> List<Change> {
  found = index_of(articles).find(query)
  expect found.rank(compatible).map(hit => hit.number) == [1, 2]
  expect found.rank(settings).map(hit => hit.number) == [2, 1]
  causes(found, found.matches[1], found.matches[0], settings)
}

fn padded(text: Str, words: Size) -> Text { text + " x".repeat(words) }

test "a swap is put down to the change that's enough for it" {
  same_code = [article(1, "", padded("vpn", 1022)), article(2, "", padded("vpn", 959))]
  expect causes_of_swap(same_code, "vpn") == [:lengths]

  title_or_body = [article(1, "vpn", "x x x"), article(2, "x", "vpn vpn vpn")]
  expect causes_of_swap(title_or_body, "vpn") == [:fields]
  expect causes_of_swap(title_or_body, "vpn", Settings { title_weight: 0.5 })
    == [:fields, :title_weight]
}

test "a swap may need two changes at once" {
  // Only the titles have the word. The bodies' lengths count once the fields are combined, but
  // they share a code.
  articles = [article(1, "vpn", padded("", 1023)), article(2, "vpn", padded("", 960))]
  expect causes_of_swap(articles, "vpn").is_empty()
}

// A word that's once in an article's body.
fn share(before: Score, after: Score) -> Share {
  Share { counts: Counts { title: 0, body: 1 }, before, after }
}

const unused = Share { counts: Counts { title: 0, body: 0 }, before: 0, after: 0 }

test "a limit lists the largest gains, up or down, with ties in the query's order" {
  // The gains are 0, +0.3, -0.8, -0.3 and +0.8.
  riser = [unused, share(1.0, 1.3), share(1.0, 0.2), unused, unused]
  faller = [unused, unused, unused, share(1.0, 1.3), share(1.0, 0.2)]
  limit = each(1, 2, 3, 4, 5, 6, Int.max_value())
  expect Breakdown.of(riser, faller, limit).listed.map(row => row.term)
    == [2, 4, 1, 3, 0].first_items(limit)
  expect Breakdown.of(riser, faller, none).listed.map(row => row.term) == [0, 1, 2, 3, 4]
  expect Breakdown.of([], [], limit) == Breakdown { listed: [], other: none }
}

test "the words that are left out are added up, unless they scored nothing" {
  // The two in the middle have scores, though they gain nothing.
  riser = [share(1.0, 3.0), share(0.5, 0.5), share(0.2, 0.3), share(0, 0)]
  faller = [unused, unused, share(0.1, 0.2), unused]
  expect Breakdown.of(riser, faller, 1).other == Effect {
    riser: Share { counts: Counts { title: 0, body: 3 }, before: 0.7, after: 0.8 },
    faller: share(0.1, 0.2),
  }

  expect Breakdown.of(riser, faller, each(3, 4, 5)).other is none
  expect Breakdown.of(riser, faller, none).other is none
}
