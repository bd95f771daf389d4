import ./samples { archived, article }

test "the old module splits words" {
  expect OldSearch.words(" Wi-Fi,\0CAFÉ?") == ["wi", "fi", "café"]

  // A combining mark stays in its word, and isn't merged with its letter.
  expect OldSearch.words("Cafe\u{301}s 2FA_key") == ["cafe\u{301}s", "2fa", "key"]
}

test "the old module's counts, true lengths and ranking reach Stet" {
  var index = OldIndex.new()
  index.add(archived(1, "VPN", "vpn"))
  index.add(article(7, "Printers", "ink ".repeat(1023)))
  index.add(article(3, "The VPN", "vpn help, vpn"))

  expect index.postings("vpn") == [Posting { position: 1, counts: Counts { title: 1, body: 2 } }]
  expect index.postings("missing").is_empty()
  expect index.true_lengths() == [Counts { title: 1, body: 1023 }, Counts { title: 2, body: 3 }]
  expect index.search("vpn printers").map(hit => hit.number) == [3, 7]
}
