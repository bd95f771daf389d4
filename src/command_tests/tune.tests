// What `tune` prints, and which settings it names best. Its warnings are in tune_warnings.tests.
import server/scenarios { CommandResult }
import ../main { with_tool }
import ../samples { article }
import ./harness { articles_file, demo, printed, run_on }

fn none_won(lines: Str) -> CommandResult { CommandResult { ..printed(lines), exit_code: 4 } }

test "tune tries twenty candidates, and names the best" with scenarios {
  queries = """
    \{"query": "reset password", "good": [103, 105]}
    \{"query": "parental leave", "good": [107]}
    \{"query": "expenses", "good": [109]}
    \{"query": "vpn", "good": [101]}
    \{"query": "fax", "good": [112]}
    """
  with_tool(() => {
    expect run_on(demo, queries, "tune") == printed("""
      Queries: 4 judged, 1 skipped.
      Line 1: good answer #105 isn't a live article.
      Line 5: good answer #112 isn't a live article.
       quality  found  better  worse  broken  options
      0.750000      4       0      0       0  --compat
      1.000000      4       2      0       0  --lengths exact --fields combined --title-weight 2
      1.000000      4       2      0       0  --lengths exact --fields combined --title-weight 4
      1.000000      4       2      0       0  --lengths exact --fields combined --title-weight 8
      0.875000      4       1      0       0  --lengths coded --fields combined --title-weight 2
      0.875000      4       1      0       0  --lengths coded --fields combined --title-weight 4
      0.875000      4       1      0       0  --lengths coded --fields combined --title-weight 8
      0.875000      4       2      1       0  --lengths exact --fields combined --title-weight 1
      0.875000      4       2      1       0  --lengths exact --fields combined --title-weight 0.5
      0.750000      4       0      0       0  --lengths exact --fields separate --title-weight 2
      0.750000      4       0      0       0  --lengths coded --fields separate --title-weight 2
      0.750000      4       1      1       0  --lengths exact --fields separate --title-weight 1
      0.750000      4       1      1       0  --lengths exact --fields separate --title-weight 0.5
      0.750000      4       1      1       0  --lengths coded --fields combined --title-weight 1
      0.750000      4       1      1       0  --lengths coded --fields combined --title-weight 0.5
      0.750000      4       1      1       0  --lengths coded --fields separate --title-weight 1
      0.750000      4       1      1       0  --lengths coded --fields separate --title-weight 0.5
      0.708333      4       0      1       0  --lengths exact --fields separate --title-weight 4
      0.708333      4       0      1       0  --lengths exact --fields separate --title-weight 8
      0.708333      4       0      1       0  --lengths coded --fields separate --title-weight 4
      0.708333      4       0      1       0  --lengths coded --fields separate --title-weight 8
      Best: --lengths exact --fields combined --title-weight 2
      """)
  })
}

test "a weight is printed in its shortest plain form, and a repeat counts once" with scenarios {
  with_tool(() => {
    weights = "1e3,1e-3,+02.50,1000,.001,2.5,0.30000000000000004"
    outcome = run_on(
      demo,
      `{"query": "abroad", "good": [111]}`,
      "tune --lengths exact --fields combined --weights {weights}",
    )
    expect outcome.stdout.lines().filter_map(line => line.cut_text("--title-weight ").1)
      == ["1000", "0.001", "2.5", "0.30000000000000004"]
  })
}

test "tune passes over a candidate that breaks a must query, and explains what the best one costs"
    with scenarios {
  queries = """
    \{"query": "reset", "good": [103], "times": 9}
    \{"query": "expenses", "good": [109], "must": true}
    \{"query": "password", "good": [103], "times": 3}
    \{"query": "reset password", "good": [102]}
    \{"query": "leave"}
    """
  with_tool(() => {
    expect run_on(demo, queries, "tune --lengths exact --fields combined --weights 0.50,1,2.0,1")
      == printed("""
        Queries: 4 judged, 1 skipped.
         quality  found  better  worse  broken  options
        0.571429      4       0      0       0  --compat
        0.928571      4       2      2       1  --lengths exact --fields combined --title-weight 0.5
        0.857143      4       1      1       0  --lengths exact --fields combined --title-weight 2
        0.821429      4       1      2       1  --lengths exact --fields combined --title-weight 1
        Best: --lengths exact --fields combined --title-weight 2

        == reset password
        Fell from 1 to 2.

        #103 passed #102. Enough alone: combined fields.
          word      in #103  in #102  old #103  old #102  new #103  new #102       gain
          reset         0+3      0+0  3.039547  0.000000  2.221377  0.000000  -0.818170
          password      0+2      1+1  1.959844  6.310402  1.916220  2.423626  +3.843152
          (all)        5+26     2+20  4.999391  6.310402  4.137597  2.423626  +3.024982
          (coded)      5+26     2+20
        """)
  })
}

test "tune keeps the old search if no candidate beats it" with scenarios {
  queries = """
    \{"query": "vpn", "good": [101], "times": 127}
    \{"query": "vpn", "good": [108], "times": 1}
    """
  with_tool(() => {
    expect run_on(demo, queries, "tune --fields separate --weights 2") == none_won("""
      Queries: 2 judged, 0 skipped.
       quality  found  better  worse  broken  options
      0.992188      1       0      0       0  --compat
      0.992188      1       0      0       0  --lengths exact --fields separate --title-weight 2
      0.992188      1       0      0       0  --lengths coded --fields separate --title-weight 2
      Best: --compat
      """)
  })
}

// The places go from 3 and 3 to 2 and 6, so both means are exactly 1/3.
test "tune keeps the old search if a candidate only leads by rounding" with scenarios {
  listed = List.filled_by(9, at => {
    length = [64, 66, 65, 64, 64, 65, 64, 64, 64][at]
    article(at + 1, "", (if at < 3 { "a" } else { "b" }) + " x".repeat(length - 1))
  })

  queries = """
    \{"query": "a", "good": [3]}
    \{"query": "b", "good": [6]}
    """
  with_tool(() => {
    expect run_on(articles_file(listed), queries, "tune --weights 2") == none_won("""
      Queries: 2 judged, 0 skipped.
       quality  found  better  worse  broken  options
      0.333333      2       0      0       0  --compat
      0.333334      2       1      1       0  --lengths exact --fields combined --title-weight 2
      0.333334      2       1      1       0  --lengths exact --fields separate --title-weight 2
      0.333333      2       0      0       0  --lengths coded --fields combined --title-weight 2
      0.333333      2       0      0       0  --lengths coded --fields separate --title-weight 2
      Best: --compat

      == b
      Fell from 3 to 6.

      #7 passed #6. Enough alone: true lengths.
        word     in #7  in #6    old #7    old #6    new #7    new #6       gain
        b          0+1    0+1  0.432002  0.432002  0.432002  0.429269  +0.002733
        (all)     0+64   0+65  0.432002  0.432002  0.432002  0.429269  +0.002733
        (coded)   0+64   0+64
      """)
  })
}

test "tune names a best that leads by just 0.000002" with scenarios {
  queries = """
    \{"query": "reset", "good": [103], "times": 4}
    \{"query": "vpn", "good": [101], "times": 999996}
    """
  with_tool(() => {
    expect run_on(demo, queries, "tune --lengths exact --fields combined --title-weight 2")
      == printed("""
        Queries: 2 judged, 0 skipped.
         quality  found  better  worse  broken  options
        0.999998      2       0      0       0  --compat
        1.000000      2       1      0       0  --lengths exact --fields combined --title-weight 2
        Best: --lengths exact --fields combined --title-weight 2
        """)
  })
}

test "tune explains the first candidate if none won, with ranks beyond --top" with scenarios {
  queries = """
    \{"query": "leave days", "good": [106, 107]}
    \{"query": "vpn", "good": [108]}
    \{"query": "twenty days", "good": [107]}
    \{"query": "expenses", "good": [109], "times": 2}
    \{"query": "fax", "good": [112, 999]}
    """
  with_tool(() => {
    expect run_on(demo, queries, "tune --lengths exact --fields combined --title-weight 1 --top 3")
      == none_won("""
        Queries: 4 judged, 1 skipped.
        Line 5: good answer #112 isn't a live article.
        Line 5: good answer #999 isn't a live article.
         quality  found  better  worse  broken  options
        0.500000      2       0      0       0  --compat
        0.200000      1       0      2       0  --lengths exact --fields combined --title-weight 1
        Best: --compat

        == expenses
        Fell from 1 to 2.

        #110 passed #109. Enough alone: the title weight.
          word      in #110  in #109  old #110  old #109  new #110  new #109       gain
          expenses      0+2      1+0  2.837601  4.750425  2.084374  1.667132  +2.330066
          (all)        3+21     2+17  2.837601  4.750425  2.084374  1.667132  +2.330066
          (coded)      3+20     2+16

        == leave days
        Fell from 2 to 4.

        #109 passed #106. Enough alone: the title weight.
          word     in #109  in #106  old #109  old #106  new #109  new #106       gain
          leave        0+0      1+0  0.000000  2.107392  0.000000  0.965118  +1.142274
          days         0+1      0+0  1.304265  0.000000  1.288526  0.000000  -0.015739
          (all)       2+17     4+34  1.304265  2.107392  1.288526  0.965118  +1.126535
          (coded)     2+16     4+32
        """)
  })
}

test "tune lists must queries first, then by points lost, then in the file's order" with scenarios {
  queries = """
    \{"query": "screen", "good": [104]}
    \{"query": "expenses", "good": [109]}
    \{"query": "leave days", "good": [106], "times": 2}
    \{"query": "parental leave", "good": [106], "must": true}
    \{"query": "reset password", "good": [103], "times": 1000000}
    """
  with_tool(() => {
    expect run_on(demo, queries, "tune --lengths exact --fields combined --weights 0.5 --brief")
      == none_won("""
        Queries: 5 judged, 0 skipped.
         quality  found  better  worse  broken  options
        0.500001      5       0      0       0  --compat
        0.999997      5       1      4       1  --lengths exact --fields combined --title-weight 0.5
        Best: --compat

        == parental leave
        Fell from 1 to 2.

        == leave days
        Fell from 2 to 5.

        == screen
        Fell from 1 to 2.

        == expenses
        Fell from 1 to 2.
        """)
  })
}
