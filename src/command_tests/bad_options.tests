// Which command lines are refused.
import server/scenarios { run_command }
import ../main { with_tool }
import ./harness { demo, few_articles, run_on, search_in, write_inputs }

test "search refuses options that make no sense" with scenarios {
  with_tool(() => {
    for wrong in [
      "--top 0",
      "--title-weight 0",
      "--title-weight nan",
      "--compat --fields combined",
    ] {
      outcome = search_in(few_articles, "vpn {wrong}")
      expect outcome.exit_code == 2 and outcome.stdout == ""
    }
  })
}

test "tune's wrong options are refused by name" with scenarios {
  with_tool(() => {
    for (command, name) in [
      ("tune --weights 1,3 --title-weight 2", "--weights"),
      ("--title-weight 2 tune --weights 2", "--weights"),
      ("tune --compat", "--compat"),
      ("compare --weights 2", "--weights"),
      ("search --weights 2", "--weights"),
    ] {
      outcome = run_on(demo, `{"query": "vpn", "good": [101]}`, command)
      expect outcome.exit_code == 2 and outcome.stdout == "" and outcome.stderr.contains(name)
    }

    for wrong in [
      "", ",", "1,", "1,,2", "1, 2", "0", "2,0.0009", "1000.1", "-1", "nan", "inf", "x",
    ] {
      outcome = run_on(demo, `{"query": "vpn", "good": [101]}`, "tune '--weights={wrong}'")
      expect outcome.exit_code == 2
        and outcome.stdout == ""
        and outcome.stderr.contains("--weights")
    }
  })
}

test "--words takes just the numbers that --top does" with scenarios {
  queries = """
    \{"query": "reset", "good": [103], "times": 9}
    \{"query": "How do I reset my password?", "good": [102]}
    """
  command = each("compare", "compare --brief", "tune", "tune --brief")
  with_tool(() => {
    for wrong in ["0", "-1", "''", "1.5", "2.0", "1e1", "x", "' 2'", "9223372036854775808"] {
      expect run_on(demo, queries, "{command} --top {wrong}").exit_code == 2
      outcome = run_on(demo, queries, "{command} --words {wrong}")
      expect outcome.exit_code == 2 and outcome.stdout == "" and outcome.stderr.contains("--words")
    }

    for right in ["+2", "02", "9223372036854775807"] {
      expect run_on(demo, queries, "{command} --top {right} --words {right}").exit_code == 0
    }
  })
}

test "search refuses --words, and the help of compare and tune has it" with scenarios {
  with_tool(() => {
    write_inputs(few_articles)
    for command in ["search articles reset password --words 2", "--words 2 search articles vpn"] {
      outcome = run_command(command)
      expect outcome.exit_code == 2 and outcome.stdout == "" and outcome.stderr.contains("--words")
    }

    for command in ["compare", "tune"] {
      expect run_command("{command} --help").stdout.contains("--words N")
    }
  })
}
