// What the tests in this folder share. They run the real main, and the real Go module, on a
// simulated machine.
import json
import server/scenarios { CommandResult, run_command, write_file }
import ../catalog { Article }

pub const demo: [u8] = embed "../../demo/articles.jsonl"

// These have a blank line, an ignored field, an archived article and a control character.
pub const few_articles = """
  \{"number": 2, "title": "VPN", "body": "help", "archived": false, "author": "Ann"}

  \{"number": 3, "title": "VPN", "body": "vpn", "archived": true}
  \{"number": 1, "title": "Help\\u001b", "body": "vpn", "archived": false}
  """

// For "vpn", 2 passes 1. It has the word four times in its body, and 1 has it once in its title.
pub const swapping = """
  \{"number": 1, "title": "VPN", "body": "ask for help", "archived": false}
  \{"number": 2, "title": "Travel", "body": "vpn vpn vpn vpn{" x".repeat(13)}", "archived": false}
  \{"number": 3, "title": "Old VPN", "body": "", "archived": true}
  \{"number": 4, "title": "Printers", "body": "{" x".repeat(100)}", "archived": false}
  """

pub fn articles_file(listed: [Article]) -> Text { listed.map(one => json.encode(one)).join("\n") }

// Writes the files "articles" and "queries".
pub fn write_inputs(articles: [u8], queries: Str = "") {
  write_file("articles", articles)
  write_file("queries", queries)
}

// The words may be followed by options.
pub fn search_in(articles: [u8], words: Str) -> CommandResult {
  write_inputs(articles)
  run_command("search articles {words}")
}

// The command is `compare` or `tune`, with any options.
pub fn run_on(articles: [u8], queries: Str, command: Str) -> CommandResult {
  write_inputs(articles, queries)
  run_command("{command} articles queries")
}

pub fn printed(lines: Str) -> CommandResult { CommandResult { stdout: "{lines}\n" } }

pub fn refused(message: Str) -> CommandResult {
  CommandResult { exit_code: 2, stderr: "truelengths: {message}\n" }
}

// The line that heads each swap in a report.
pub fn swap_lines(report: Str) -> List<Str> {
  report.lines().filter(line => line.contains(" passed "))
}
