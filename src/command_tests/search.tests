// What `search` prints.
import server/scenarios { run_command }
import ../main { with_tool }
import ./harness { few_articles, printed, search_in, write_inputs }

test "search lists the live articles, with titles that are safe to print" with scenarios {
  with_tool(() => {
    expect search_in(few_articles, "VPN printer") == printed("""
      rank     score  article  title
         1  0.250692       #2  VPN
         2  0.182322       #1  Help\u{fffd}
      """)
    expect search_in(few_articles, "printer") == printed("No article matches.")
  })
}

test "each option changes the search" with scenarios {
  with_tool(() => {
    write_inputs(few_articles)
    old_first = printed("rank     score  article  title\n   1  1.386294       #2  VPN")
    expect run_command("search articles vpn --top 1 --compat") == old_first
    expect run_command("--top 1 --fields separate --lengths coded search articles vpn") == old_first
    expect run_command("search articles vpn --top 1 --title-weight 0.5").stdout.contains("#1")
  })
}
