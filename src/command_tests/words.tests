// Which words `--words` lists in a swap's table, for `compare` and `tune`.
import server/scenarios
import ../main { with_tool }
import ./harness { demo, printed, run_on }

test "--words lists the largest gains, in columns that fit just those rows" with scenarios {
  queries = `{"query": "Forgotten password, how do I reset?", "good": [103]}`
  with_tool(() => {
    expect run_on(demo, queries, "compare --words 2") == printed("""
      == Forgotten password, how do I reset?
      old  new  old score  new score  article  title
        2    1   4.999391   4.137597     #103  Locked out of your account
        1    2   6.310402   2.423626     #102  Password rules
        3    3   3.291250   2.126724     #104  Reset a meeting room screen
      Good answer #103 moved up from 2 to 1.

      #103 passed #102. Enough alone: combined fields.
        word      in #103  in #102  old #103  old #102  new #103  new #102       gain
        password      0+2      1+1  1.959844  6.310402  1.916220  2.423626  +3.843152
        reset         0+3      0+0  3.039547  0.000000  2.221377  0.000000  -0.818170
        (all)        5+26     2+20  4.999391  6.310402  4.137597  2.423626  +3.024982
        (coded)      5+26     2+20

      The top 10 changed for 1 of 1 query.
      Good answers: 1 moved up, 0 moved down, 0 stayed, 0 not found.
      """)
  })
}

test "--words fills its count with words that gain nothing, in the query's order" with scenarios {
  queries = `{"query": "How do I reset my password?", "good": [103]}`
  with_tool(() => {
    expect run_on(demo, queries, "compare --words 3") == printed("""
      == How do I reset my password?
      old  new  old score  new score  article  title
        2    1   4.999391   4.137597     #103  Locked out of your account
        1    2   6.310402   2.423626     #102  Password rules
        3    3   3.291250   2.126724     #104  Reset a meeting room screen
      Good answer #103 moved up from 2 to 1.

      #103 passed #102. Enough alone: combined fields.
        word      in #103  in #102  old #103  old #102  new #103  new #102       gain
        password      0+2      1+1  1.959844  6.310402  1.916220  2.423626  +3.843152
        reset         0+3      0+0  3.039547  0.000000  2.221377  0.000000  -0.818170
        how           0+0      0+0  0.000000  0.000000  0.000000  0.000000   0.000000
        (all)        5+26     2+20  4.999391  6.310402  4.137597  2.423626  +3.024982
        (coded)      5+26     2+20

      The top 10 changed for 1 of 1 query.
      Good answers: 1 moved up, 0 moved down, 0 stayed, 0 not found.
      """)
  })
}

test "--words picks each swap's own words, and ignores a gain's sign" with scenarios {
  queries = """
    \{"query": "chair screen desk reset", "good": [110]}
    \{"query": "days leave weeks"}
    """
  with_tool(() => {
    expect run_on(demo, queries, "compare --words 4") == printed("""
      == chair screen desk reset
      old  new  old score  new score  article  title
        2    1   6.293469   5.655326     #110  Home office budget
        1    2   6.582500   4.253448     #104  Reset a meeting room screen
        3    3   3.039547   2.221377     #103  Locked out of your account
      Good answer #110 moved up from 2 to 1.

      #110 passed #104. Enough alone: combined fields.
        word     in #110  in #104  old #110  old #104  new #110  new #104       gain
        reset        0+0      1+0  0.000000  3.291250  0.000000  2.126724  +1.164526
        screen       0+1      1+0  2.097823  3.291250  1.532792  2.126724  +0.599495
        chair        0+1      0+0  2.097823  0.000000  2.061267  0.000000  -0.036556
        desk         0+1      0+0  2.097823  0.000000  2.061267  0.000000  -0.036556
        (all)       3+21     5+15  6.293469  6.582500  5.655326  4.253448  +1.690909
        (coded)     3+20     5+15

      == days leave weeks
      old  new  old score  new score  article  title
        2    1   4.250336   3.590850     #107  Parental leave in Ireland
        1    2   4.448992   3.460274     #108  Annual leave
        3    3   3.936966   3.223247     #106  Parental leave in Canada
        4    4   1.304265   1.296694     #109  Travel expenses
        5    5   1.253051   1.257080     #111  Working abroad

      #107 passed #108. Enough alone: combined fields.
        word     in #107  in #108  old #107  old #108  new #107  new #108       gain
        leave        1+0      1+0  2.107392  2.730266  1.429592  1.730137  +0.322329
        weeks        0+3      0+0  2.142944  0.000000  2.161258  0.000000  +0.018314
        days         0+0      0+2  0.000000  1.718726  0.000000  1.730137  -0.011411
        (all)       4+32     2+16  4.250336  4.448992  3.590850  3.460274  +0.329232
        (coded)     4+32     2+16

      The top 10 changed for 2 of 2 queries.
      Good answers: 1 moved up, 0 moved down, 0 stayed, 0 not found.
      """)
  })
}

test "--words lists all of a shorter query's words, by their gains" with scenarios {
  queries = `{"query": "once link reset new rules password"}`
  with_tool(() => {
    expect run_on(demo, queries, "compare --words 50") == printed("""
      == once link reset new rules password
      old  new  old score  new score  article  title
        2    1  10.652123   9.612126     #103  Locked out of your account
        1    2  11.060827   5.312449     #102  Password rules
        3    3   3.291250   2.126724     #104  Reset a meeting room screen

      #103 passed #102. Enough alone: combined fields.
        word      in #103  in #102   old #103   old #102  new #103  new #102       gain
        password      0+2      1+1   1.959844   6.310402  1.916220  2.423626  +3.843152
        rules         0+0      1+0   0.000000   4.750425  0.000000  2.888823  +1.861602
        reset         0+3      0+0   3.039547   0.000000  2.221377  0.000000  -0.818170
        once          0+1      0+0   1.884244   0.000000  1.824843  0.000000  -0.059401
        link          0+1      0+0   1.884244   0.000000  1.824843  0.000000  -0.059401
        new           0+1      0+0   1.884244   0.000000  1.824843  0.000000  -0.059401
        (all)        5+26     2+20  10.652123  11.060827  9.612126  5.312449  +4.708381
        (coded)      5+26     2+20

      The top 10 changed for 1 of 1 query.
      """)
  })
}

test "--words changes nothing with --brief" with scenarios {
  queries = `{"query": "How do I reset my password?", "good": [103]}`
  with_tool(() => {
    expect run_on(demo, queries, "compare --brief --words 1") == printed("""
      == How do I reset my password?
      old  new  old score  new score  article  title
        2    1   4.999391   4.137597     #103  Locked out of your account
        1    2   6.310402   2.423626     #102  Password rules
        3    3   3.291250   2.126724     #104  Reset a meeting room screen
      Good answer #103 moved up from 2 to 1.

      The top 10 changed for 1 of 1 query.
      Good answers: 1 moved up, 0 moved down, 0 stayed, 0 not found.
      """)
  })
}

test "--words limits the table of a query that tune says is worse" with scenarios {
  queries = """
    \{"query": "reset", "good": [103], "times": 9}
    \{"query": "How do I reset my password?", "good": [102]}
    """
  with_tool(() => {
    expect run_on(demo, queries, "tune --lengths exact --fields combined --weights 2,1 --words 2")
      == printed("""
        Queries: 2 judged, 0 skipped.
         quality  found  better  worse  broken  options
        0.550000      2       0      0       0  --compat
        0.950000      2       1      1       0  --lengths exact --fields combined --title-weight 2
        0.950000      2       1      1       0  --lengths exact --fields combined --title-weight 1
        Best: --lengths exact --fields combined --title-weight 2

        == How do I reset my password?
        Fell from 1 to 2.

        #103 passed #102. Enough alone: combined fields.
          word      in #103  in #102  old #103  old #102  new #103  new #102       gain
          password      0+2      1+1  1.959844  6.310402  1.916220  2.423626  +3.843152
          reset         0+3      0+0  3.039547  0.000000  2.221377  0.000000  -0.818170
          (all)        5+26     2+20  4.999391  6.310402  4.137597  2.423626  +3.024982
          (coded)      5+26     2+20
        """)
  })
}

test "a table still adds up when --words leaves out a word that scored" with scenarios {
  queries = """
    \{"query": "reset", "good": [103], "times": 9}
    \{"query": "once link reset new rules password", "good": [102]}
    """
  command = each("compare", "tune --lengths exact --fields combined --weights 2")
  with_tool(() => {
    expect run_on(demo, queries, "{command} --words 1").stdout.contains("""
      #103 passed #102. Enough alone: combined fields.
        word      in #103  in #102   old #103   old #102  new #103  new #102       gain
        password      0+2      1+1   1.959844   6.310402  1.916220  2.423626  +3.843152
        (other)       0+6      1+0   8.692279   4.750425  7.695906  2.888823  +0.865229
        (all)        5+26     2+20  10.652123  11.060827  9.612126  5.312449  +4.708381
        (coded)      5+26     2+20
      """)
  })
}

test "compare totals the words that --words leaves out, after the listed ones" with scenarios {
  queries = `{"query": "chair screen desk reset", "good": [104]}`
  with_tool(() => {
    expect run_on(demo, queries, "compare --words 2") == printed("""
      == chair screen desk reset
      old  new  old score  new score  article  title
        2    1   6.293469   5.655326     #110  Home office budget
        1    2   6.582500   4.253448     #104  Reset a meeting room screen
        3    3   3.039547   2.221377     #103  Locked out of your account
      Good answer #104 moved down from 1 to 2.

      #110 passed #104. Enough alone: combined fields.
        word     in #110  in #104  old #110  old #104  new #110  new #104       gain
        reset        0+0      1+0  0.000000  3.291250  0.000000  2.126724  +1.164526
        screen       0+1      1+0  2.097823  3.291250  1.532792  2.126724  +0.599495
        (other)      0+2      0+0  4.195646  0.000000  4.122534  0.000000  -0.073112
        (all)       3+21     5+15  6.293469  6.582500  5.655326  4.253448  +1.690909
        (coded)     3+20     5+15

      The top 10 changed for 1 of 1 query.
      Good answers: 0 moved up, 1 moved down, 0 stayed, 0 not found.
      """)
  })
}

test "tune totals the words that --words leaves out, from both articles" with scenarios {
  queries = """
    \{"query": "reset", "good": [103], "times": 9}
    \{"query": "days leave weeks", "good": [108]}
    """
  command = "tune --lengths exact --fields combined --weights 2 --words 1"
  with_tool(() => {
    expect run_on(demo, queries, command) == printed("""
      Queries: 2 judged, 0 skipped.
       quality  found  better  worse  broken  options
      0.550000      2       0      0       0  --compat
      0.950000      2       1      1       0  --lengths exact --fields combined --title-weight 2
      Best: --lengths exact --fields combined --title-weight 2

      == days leave weeks
      Fell from 1 to 2.

      #107 passed #108. Enough alone: combined fields.
        word     in #107  in #108  old #107  old #108  new #107  new #108       gain
        leave        1+0      1+0  2.107392  2.730266  1.429592  1.730137  +0.322329
        (other)      0+3      0+2  2.142944  1.718726  2.161258  1.730137  +0.006903
        (all)       4+32     2+16  4.250336  4.448992  3.590850  3.460274  +0.329232
        (coded)     4+32     2+16
      """)
  })
}
