// What `compare` prints. The tests of `--words` are in words.tests.
import server/scenarios
import ../main { with_tool }
import ../samples { archived, article }
import ./harness { articles_file, demo, printed, run_on, swap_lines, swapping }

// Returns the report for one query. Articles 1 to 3 get shorter, but their lengths share a code.
// So do those of 6 and 7.
fn compare_reordered(query: Str, options: Str = "") -> Text {
  listed = [
    article(1, "x", "vpn" + " x".repeat(70)),
    article(2, "x", "vpn" + " x".repeat(67)),
    article(3, "x", "vpn" + " x".repeat(63)),
    article(4, "reset", "x x x"),
    article(5, "x", "reset reset reset"),
    article(6, "leave", "x ".repeat(71)),
    article(7, "leave", "x ".repeat(64)),
  ]
  outcome = run_on(articles_file(listed), "\{\"query\": \"{query}\"}", "compare {options}")
  expect outcome.exit_code == 0 and outcome.stderr == ""
  outcome.stdout
}

test "compare explains a swap word by word" with scenarios {
  with_tool(() => {
    expect run_on(swapping, `{"query": "VPN abroad?"}`, "compare") == printed("""
      == VPN abroad?
      old  new  old score  new score  article  title
        2    1   1.852210   0.878671       #2  Travel
        1    2   1.961658   0.859116       #1  VPN

      #2 passed #1. Enough alone: combined fields.
        word     in #2  in #1    old #2    old #1    new #2    new #1       gain
        vpn        0+4    1+0  1.852210  1.961658  0.878671  0.859116  +0.129003
        abroad     0+0    0+0  0.000000  0.000000  0.000000  0.000000   0.000000
        (all)     1+17    1+3  1.852210  1.961658  0.878671  0.859116  +0.129003
        (coded)   1+16    1+3

      The top 10 changed for 1 of 1 query.
      """)
  })
}

test "nothing swaps under the compatibility settings, and --brief explains nothing" with scenarios {
  option = each("--compat", "--brief")
  with_tool(() => {
    expect not run_on(swapping, `{"query": "vpn"}`, "compare {option}").stdout.contains("passed")
  })
}

test "compare prints every swap that --top lets in" with scenarios {
  with_tool(() => {
    expect swap_lines(compare_reordered("vpn")) == [
      "#3 passed #2. Enough alone: true lengths.",
      "#3 passed #1. Enough alone: true lengths.",
      "#2 passed #1. Enough alone: true lengths.",
    ]
    expect swap_lines(compare_reordered("vpn", "--top 1"))
      == ["#3 passed #1. Enough alone: true lengths."]
  })
}

test "--lengths is obeyed" with scenarios {
  with_tool(() => {
    expect swap_lines(compare_reordered("vpn", "--lengths coded")).is_empty()
    expect compare_reordered("vpn", "--lengths exact") == compare_reordered("vpn")
    expect compare_reordered("vpn", "--lengths coded --fields separate")
      == compare_reordered("vpn", "--compat")
  })
}

test "a swap is blamed on the changes that are enough for it, by name" with scenarios {
  with_tool(() => {
    expect swap_lines(compare_reordered("reset", "--fields separate --title-weight 0.5"))
      == ["#5 passed #4. Enough alone: the title weight."]
    expect swap_lines(compare_reordered("reset", "--title-weight 0.5"))
      == ["#5 passed #4. Enough alone: combined fields, or the title weight."]
    expect swap_lines(compare_reordered("leave"))
      == ["#7 passed #6. No one change is enough for that."]
  })
}

test "compare reports each query in turn: its moves, its good answers and then its swaps"
    with scenarios {
  listed = [
    article(1, "Guide", "vpn" + " x".repeat(70)),
    article(2, "Guide", "vpn" + " x".repeat(67)),
    article(3, "Guide", "vpn" + " x".repeat(63)),
    article(4, "Reset", "x x x"),
    article(5, "Guide", "reset reset reset"),
    article(6, "Leave", "x ".repeat(71)),
    article(7, "Leave", "x ".repeat(64)),
    archived(8, "Old VPN", "vpn"),
  ]
  queries = """
    \{"query": "vpn abroad", "good": [1, 2, 3, 1, 4, 8, 99]}
    \{"query": "reset"}
    \{"query": "leave"}
    """
  command = "compare --title-weight 0.5 --top 1"
  with_tool(() => {
    expect run_on(articles_file(listed), queries, command) == printed("""
      == vpn abroad
      old  new  old score  new score  article  title
        3    1   0.735689   0.736506       #3  Guide
        1    3   0.735689   0.700505       #1  Guide
      Good answer #1 moved down from 1 to 3.
      Good answer #2 stayed at 2.
      Good answer #3 moved up from 3 to 1.
      Good answer #4 has none of the words.
      Good answer #8 is archived.
      Good answer #99 isn't among the articles.

      #3 passed #1. Enough alone: true lengths.
        word     in #3  in #1    old #3    old #1    new #3    new #1       gain
        vpn        0+1    0+1  0.735689  0.735689  0.736506  0.700505  +0.036001
        abroad     0+0    0+0  0.000000  0.000000  0.000000  0.000000   0.000000
        (all)     1+64   1+71  0.735689  0.735689  0.736506  0.700505  +0.036001
        (coded)   1+64   1+64

      == reset
      old  new  old score  new score  article  title
        2    1   3.293125   2.282415       #5  Guide
        1    2   3.347953   1.481801       #4  Reset

      #5 passed #4. Enough alone: combined fields, or the title weight.
        word     in #5  in #4    old #5    old #4    new #5    new #4       gain
        reset      0+3    1+0  3.293125  3.347953  2.282415  1.481801  +0.855442
        (all)      1+3    1+3  3.293125  3.347953  2.282415  1.481801  +0.855442
        (coded)    1+3    1+3

      == leave
      old  new  old score  new score  article  title
        2    1   2.326302   0.649689       #7  Leave
        1    2   2.326302   0.610357       #6  Leave

      #7 passed #6. No one change is enough for that.
        word     in #7  in #6    old #7    old #6    new #7    new #6       gain
        leave      1+0    1+0  2.326302  2.326302  0.649689  0.610357  +0.039332
        (all)     1+64   1+71  2.326302  2.326302  0.649689  0.610357  +0.039332
        (coded)   1+64   1+64

      The top 1 changed for 3 of 3 queries.
      Good answers: 1 moved up, 1 moved down, 1 stayed, 3 not found.
      """)
  })
}

test "compare says what became of each good answer, once" with scenarios {
  queries = """
    \{"query": "vpn", "good": [2, 1, 2, 3, 4, 99]}
    \{"query": "printers", "good": [4]}
    \{"query": "\\n?"}
    """
  with_tool(() => {
    expect run_on(swapping, queries, "compare --brief --top 1") == printed("""
      == vpn
      old  new  old score  new score  article  title
        2    1   1.852210   0.878671       #2  Travel
        1    2   1.961658   0.859116       #1  VPN
      Good answer #2 moved up from 2 to 1.
      Good answer #1 moved down from 1 to 2.
      Good answer #3 is archived.
      Good answer #4 has none of the words.
      Good answer #99 isn't among the articles.

      == printers
      old  new  old score  new score  article  title
        1    1   1.961658   0.962087       #4  Printers
      Good answer #4 stayed at 1.

      == \u{fffd}?
      No article matches.

      The top 1 changed for 1 of 3 queries.
      Good answers: 1 moved up, 1 moved down, 1 stayed, 3 not found.
      """)
  })
}

test "compare accepts a must query that tune would skip" with scenarios {
  queries = """
    \{"query": "reset password", "good": [103, 105], "times": 40, "must": true}
    \{"query": "fax", "good": [112], "must": true}
    """
  with_tool(() => {
    expect run_on(demo, queries, "compare --brief") == printed("""
      == reset password
      old  new  old score  new score  article  title
        2    1   4.999391   4.137597     #103  Locked out of your account
        1    2   6.310402   2.423626     #102  Password rules
        3    3   3.291250   2.126724     #104  Reset a meeting room screen
      Good answer #103 moved up from 2 to 1.
      Good answer #105 is archived.

      == fax
      No article matches.
      Good answer #112 is archived.

      The top 10 changed for 1 of 2 queries.
      Good answers: 1 moved up, 0 moved down, 0 stayed, 2 not found.
      """)
  })
}

test "the summary counts each direction" with scenarios {
  with_tool(() => {
    expect run_on(swapping, `{"query": "vpn", "good": [2]}`, "compare").stdout
      .ends_with("1 moved up, 0 moved down, 0 stayed, 0 not found.\n")
    expect run_on(swapping, `{"query": "vpn", "good": [1]}`, "compare").stdout
      .ends_with("0 moved up, 1 moved down, 0 stayed, 0 not found.\n")
    expect run_on(swapping, "", "compare") == printed("The top 10 changed for 0 of 0 queries.")
  })
}

test "the summary has no thousands separator" with scenarios {
  with_tool(() => {
    expect run_on(demo, "\{\"query\": \"z\"}\n".repeat(1000), "compare --brief") == printed(
      "== z\nNo article matches.\n\n".repeat(1000) + "The top 10 changed for 0 of 1000 queries."
    )
  })
}
