import ./samples { archived, article }

test "only the number of an archived article is kept" {
  var catalog = Catalog.new()
  catalog.add(archived(1, "Old VPN", ""))
  catalog.add(article(2, "New VPN", ""))
  expect catalog.live == [article(2, "New VPN", "")]
  expect catalog.status(1) == :archived and catalog.status(3) is none
  expect catalog.status(2) == :live("New VPN") and catalog.title(2) == "New VPN"
  expect catalog.is_live(2) and not catalog.is_live(1) and not catalog.is_live(3)
}

test "a number can't be used twice, even by an archived article" {
  var catalog = Catalog.new()
  catalog.add(Article { ..article(1, "", ""), is_archived: each(false, true) })
  again = Article { ..article(1, "", ""), is_archived: each(false, true) }
  expect catalog.add(again) fails DuplicateNumber { number: 1 }
}
