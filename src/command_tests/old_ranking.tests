// Each command exits with 1 if the compatibility settings don't give the old module's ranking.
import server/scenarios { CommandResult }
import ../main { with_tool }
import ../old_search { OldHit, OldIndex }
import ./harness { demo, few_articles, run_on, search_in, swapping }

test "search prints nothing if the old settings don't give the old ranking" with scenarios {
  options = each("--compat", "--lengths coded --fields separate")
  first = OldHit { number: 2, millionths: 1386294 }
  second = OldHit { number: 1, millionths: 693147 }
  with_tool(() => {
    OldIndex.search.answer_next([first, second])
    expect search_in(few_articles, "vpn {options}").exit_code == 0

    off_by_a_millionth = OldHit { ..second, millionths: 693148 }
    OldIndex.search.answer_next(each([second, first], [first], [first, off_by_a_millionth]))
    expect search_in(few_articles, "vpn {options}") == CommandResult {
      exit_code: 1,
      stderr: "truelengths: the compatibility settings don't give the old ranking for: vpn\n",
    }
  })
}

test "compare stops with 1 at a query that the old module ranks differently" with scenarios {
  queries = """
    \{"query": "printers"}
    \{"query": "vpn"}
    \{"query": "travel"}
    """
  first = OldHit { number: 1, millionths: 1961658 }
  second = OldHit { number: 2, millionths: 1852210 }
  with_tool(() => {
    OldIndex.search.answer_next([OldHit { number: 4, millionths: 1961658 }])

    // The real answer is [first, second].
    OldIndex.search.answer_next(each([second, first], [first], [first, second, second], []))
    expect run_on(swapping, queries, each("compare", "compare --brief --top 1")) == CommandResult {
      exit_code: 1,
      stdout: """
        == printers
        old  new  old score  new score  article  title
          1    1   1.961658   0.962087       #4  Printers
        """
        + "\n\n",
      stderr: "truelengths: the compatibility settings don't give the old ranking for: vpn\n",
    }
  })
}

test "tune exits with 1, and not 4, if the old module ranks a judged query differently"
    with scenarios {
  queries = """
    \{"query": "fax", "good": [112]}
    \{"query": "printers", "good": [101]}
    \{"query": "vpn", "good": [101]}
    """
  with_tool(() => {
    expect run_on(demo, queries, "tune --brief").exit_code == 4

    // That's right for "printers", and "fax" is skipped.
    OldIndex.search.answer_next([])
    OldIndex.search.answer_next([])
    expect run_on(demo, queries, "tune --brief") == CommandResult {
      exit_code: 1,
      stderr: "truelengths: the compatibility settings don't give the old ranking for: vpn\n",
    }
  })
}
