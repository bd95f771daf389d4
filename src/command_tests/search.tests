// What `search` prints.
import server/scenarios { run_command }
import ../main { with_tool }
import ../samples { archived, article }
import ./harness { articles_file, demo, few_articles, printed, search_in, write_inputs }

test "search lists the live articles, with titles that are safe to print" with scenarios {
  with_tool(() => {
    expect search_in(few_articles, "VPN printer") == printed("""
      rank     score  article  title
         1  0.250692       #2  VPN
         2  0.182322       #1  Help\u{fffd}
      """)
    expect search_in(few_articles, "printer") == printed("No article matches.")
  })
}

test "each option changes the search" with scenarios {
  with_tool(() => {
    write_inputs(few_articles)
    old_first = printed("rank     score  article  title\n   1  1.386294       #2  VPN")
    expect run_command("search articles vpn --top 1 --compat") == old_first
    expect run_command("--top 1 --fields separate --lengths coded search articles vpn") == old_first
    expect run_command("search articles vpn --top 1 --title-weight 0.5").stdout.contains("#1")
  })
}

test "search ignores case and punctuation, and counts a repeated word once" with scenarios {
  with_tool(() => {
    expect search_in(demo, "Reset PASSWORD, reset?") == printed("""
      rank     score  article  title
         1  4.137597     #103  Locked out of your account
         2  2.423626     #102  Password rules
         3  2.126724     #104  Reset a meeting room screen
      """)
  })
}

test "search finds nothing for a word that only an archived article has" with scenarios {
  with_tool(() => {
    expect search_in(demo, "fax") == printed("No article matches.")
  })
}

test "search lists articles whose lengths share a code by number, under --compat" with scenarios {
  listed = [
    article(100, "Guide", "vpn" + " x".repeat(63)),
    article(10, "Guide", "vpn" + " x".repeat(67)),
    article(9, "Guide", "vpn" + " x".repeat(70)),
    archived(2, "VPN", "vpn"),
    article(5, "Printers", "ink"),
  ]
  with_tool(() => {
    expect search_in(articles_file(listed), "vpn --compat --top 2") == printed("""
      rank     score  article  title
         1  0.322994       #9  Guide
         2  0.322994      #10  Guide
      """)
  })
}
