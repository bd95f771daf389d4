// These tests run the real main, and the real Go module, on a simulated machine.
import server/scenarios { CommandResult, run_command, write_file }

const articles = """
  \{"number": 2, "title": "VPN", "body": "help", "archived": false, "author": "Ann"}

  \{"number": 3, "title": "VPN", "body": "vpn", "archived": true}
  \{"number": 1, "title": "Help\\u001b", "body": "vpn", "archived": false}
  """

fn with_tool(scene: fn()) {
  scenarios.run(main, autostart: false, files: [("articles", articles)], scene)
}

fn printed(lines: Str) -> CommandResult { CommandResult { stdout: "{lines}\n" } }

fn refused(message: Str) -> CommandResult {
  CommandResult { exit_code: 2, stderr: "truelengths: {message}\n" }
}

test "search lists the live articles, with titles that are safe to print" with scenarios {
  with_tool(() => {
    expect run_command("search articles VPN printer") == printed("""
      rank     score  article  title
         1  0.250692       #2  VPN
         2  0.182322       #1  Help\u{fffd}
      """)
    expect run_command("search articles printer") == printed("No article matches.")
  })
}

test "each option changes the search" with scenarios {
  with_tool(() => {
    old_first = printed("rank     score  article  title\n   1  1.386294       #2  VPN")
    expect run_command("search articles vpn --top 1 --compat") == old_first
    expect run_command("--top 1 --fields separate --lengths coded search articles vpn") == old_first
    expect run_command("search articles vpn --top 1 --title-weight 0.5").stdout.contains("#1")
  })
}

test "options that make no sense are refused" with scenarios {
  with_tool(() => {
    for wrong in [
      "--top 0",
      "--title-weight 0",
      "--title-weight nan",
      "--compat --fields combined",
    ] {
      outcome = run_command("search articles vpn {wrong}")
      expect outcome.exit_code == 2 and outcome.stdout == ""
    }
  })
}

test "a mistake in the articles is reported with its line" with scenarios {
  with_tool(() => {
    expect run_command("search missing vpn") == refused("missing: no such file or folder")

    write_file("twice", "{articles}\n{articles}")
    expect run_command("search twice vpn") == refused("twice:5: there's already an article 2")

    write_file("misspelled", articles.replace(`"archived": true`, `"archive": true`))
    expect run_command("search misspelled vpn") == refused(`misspelled:3: "archived": is needed`)
  })
}

test "damaged articles are searched or refused" (position: u16, new_byte: u8?) with scenarios {
  var damaged = copy articles.bytes
  at = Int(position) % damaged.size
  if new_byte is some(byte) { damaged[at] = byte } else { damaged.truncate(at) }
  with_tool(() => {
    write_file("damaged", damaged)
    outcome = run_command("search damaged vpn")
    is_refused = outcome.exit_code == 2 and outcome.stderr.starts_with("truelengths: damaged:")
    expect if is_refused { outcome.stdout == "" } else { outcome.exit_code == 0 }
  })
}
