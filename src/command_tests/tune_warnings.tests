// The saved queries that `tune` warns of.
import server/scenarios
import ../main { with_tool }
import ./harness { demo, printed, run_on }

test "tune names a mistyped good answer, even with --brief" with scenarios {
  queries = """
    \{"query": "password", "good": [103]}
    \{"query": "expenses", "good": [1090], "times": 5}
    """
  with_tool(() => {
    expect run_on(demo, queries, "tune --brief") == printed("""
      Queries: 1 judged, 1 skipped.
      Line 2: good answer #1090 isn't a live article.
       quality  found  better  worse  broken  options
      0.500000      1       0      0       0  --compat
      1.000000      1       1      0       0  --lengths exact --fields combined --title-weight 0.5
      1.000000      1       1      0       0  --lengths coded --fields combined --title-weight 0.5
      0.500000      1       0      0       0  --lengths exact --fields combined --title-weight 2
      0.500000      1       0      0       0  --lengths exact --fields combined --title-weight 1
      0.500000      1       0      0       0  --lengths exact --fields combined --title-weight 4
      0.500000      1       0      0       0  --lengths exact --fields combined --title-weight 8
      0.500000      1       0      0       0  --lengths exact --fields separate --title-weight 2
      0.500000      1       0      0       0  --lengths exact --fields separate --title-weight 1
      0.500000      1       0      0       0  --lengths exact --fields separate --title-weight 4
      0.500000      1       0      0       0  --lengths exact --fields separate --title-weight 0.5
      0.500000      1       0      0       0  --lengths exact --fields separate --title-weight 8
      0.500000      1       0      0       0  --lengths coded --fields combined --title-weight 2
      0.500000      1       0      0       0  --lengths coded --fields combined --title-weight 1
      0.500000      1       0      0       0  --lengths coded --fields combined --title-weight 4
      0.500000      1       0      0       0  --lengths coded --fields combined --title-weight 8
      0.500000      1       0      0       0  --lengths coded --fields separate --title-weight 2
      0.500000      1       0      0       0  --lengths coded --fields separate --title-weight 1
      0.500000      1       0      0       0  --lengths coded --fields separate --title-weight 4
      0.500000      1       0      0       0  --lengths coded --fields separate --title-weight 0.5
      0.500000      1       0      0       0  --lengths coded --fields separate --title-weight 8
      Best: --lengths exact --fields combined --title-weight 0.5
      """)
  })
}

test "tune names archived and unknown answers alike, once for each query" with scenarios {
  queries = """
    \{"query": "leave"}

    \{"query": "reset password", "good": [999, 103, 105, 999]}
    \{"query": "fax", "good": [112]}
    \{"query": "vpn", "good": [101]}
    \{"query": "password ticket", "good": [105, 102]}
    """
  expected = printed("""
    Queries: 3 judged, 2 skipped.
    Line 3: good answer #999 isn't a live article.
    Line 3: good answer #105 isn't a live article.
    Line 4: good answer #112 isn't a live article.
    Line 6: good answer #105 isn't a live article.
     quality  found  better  worse  broken  options
    0.833333      3       0      0       0  --compat
    1.000000      3       1      0       0  --lengths exact --fields combined --title-weight 2
    Best: --lengths exact --fields combined --title-weight 2
    """)
  options = "--lengths exact --fields combined --title-weight 2"
  with_tool(() => {
    expect run_on(demo, queries, "tune {options}") == expected

    lines = demo.utf8_lossy().lines().map(line => "{line}")
    live = lines.filter(line => line.contains(`"archived": false`)).join("\n")
    expect run_on(live, queries, "tune {options}") == expected
  })
}

test "tune names each must query that's already a miss, after its good answers" with scenarios {
  queries = """
    \{"query": "reset password", "good": [103]}
    \{"query": "reset a password", "good": [104], "must": true}
    \{"query": "vpn", "good": [101], "must": true}
    \{"query": "vpn", "good": [111]}
    \{"query": "vpn", "good": [108, 112], "must": true}
    \{"query": "fax", "good": [112]}
    """
  with_tool(() => {
    expect run_on(demo, queries, "tune --top 1 --title-weight 2{each("", " --brief")}")
      == printed("""
        Queries: 5 judged, 1 skipped.
        Line 2: this must query is already a miss, so it isn't protected.
        Line 5: good answer #112 isn't a live article.
        Line 5: this must query is already a miss, so it isn't protected.
        Line 6: good answer #112 isn't a live article.
         quality  found  better  worse  broken  options
        0.200000      1       0      0       0  --compat
        0.400000      2       1      0       0  --lengths exact --fields combined --title-weight 2
        0.400000      2       1      0       0  --lengths coded --fields combined --title-weight 2
        0.200000      1       0      0       0  --lengths exact --fields separate --title-weight 2
        0.200000      1       0      0       0  --lengths coded --fields separate --title-weight 2
        Best: --lengths exact --fields combined --title-weight 2
        """)
  })
}
