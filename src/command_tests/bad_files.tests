// Which articles and saved queries are refused, and with what message.
import server/scenarios { run_command, write_file }
import ../main { with_tool }
import ./harness { demo, few_articles, refused, run_on, search_in, swapping, write_inputs }

test "a message names the file as it was given" with scenarios {
  with_tool(() => {
    write_inputs(demo)
    write_file("other.jsonl", `{"query": "fax", "good": [112], "must": true}`)
    write_file("empty.jsonl", "")
    expect run_command("search other.jsonl vpn").stderr.starts_with("truelengths: other.jsonl:1: ")
    expect run_command("tune articles other.jsonl")
      == refused("other.jsonl:1: a must query needs a good answer that's a live article")
    expect run_command("tune articles empty.jsonl")
      == refused("empty.jsonl: no query has a good answer that's a live article")
  })
}

test "a mistake in the articles is reported with its line" with scenarios {
  with_tool(() => {
    expect run_command("search missing vpn") == refused("missing: no such file or folder")

    twice = "{few_articles}\n{few_articles}"
    expect search_in(twice, "vpn") == refused("articles:5: there's already an article 2")

    misspelled = few_articles.replace(`"archived": true`, `"archive": true`)
    expect search_in(misspelled, "vpn") == refused(`articles:3: "archived": is needed`)
  })
}

test "a live article can't have an archived one's number" with scenarios {
  articles = """
    \{"number": 1, "title": "VPN", "body": "Old.", "archived": true}

    \{"number": 1, "title": "VPN", "body": "New.", "archived": false}
    """
  with_tool(() => {
    expect search_in(articles, "vpn") == refused("articles:3: there's already an article 1")
  })
}

test "an article that isn't plainly live or archived is refused" with scenarios {
  with_tool(() => {
    for (unclear, problem) in [
      (`true, "archived": false`, "appears twice"),
      ("null", "is null"),
      (`"true"`, "must be true or false"),
      ("1", "must be true or false"),
    ] {
      expect search_in(few_articles.replace("true", unclear), "vpn")
        == refused("articles:3: \"archived\": {problem}")
    }
  })
}

test "an article number with a point is refused, even if it's archived" with scenarios {
  pointed = """
    \{"number": 2, "title": "VPN", "body": "Install it.", "archived": false, "rating": 4.0}
    \{"number": 1.0, "title": "Fax", "body": "Gone.", "archived": true}
    """
  with_tool(() => {
    write_inputs(pointed, `{"query": "vpn", "good": [2]}`)
    for command in ["search articles vpn", "compare articles queries", "tune articles queries"] {
      expect run_command(command)
        == refused(`articles:2: "number": must be a whole number, without a point`)
    }
  })
}

test "a whole number is just digits, though an ignored field may hold any number" (
  whole: u32,
  is_archived: Bool,
) with scenarios {
  written = "{whole}{each("", ".0", ".00", ".5", "e0", "E+1", ".0e0")}"
  is_plain = written == "{whole}"
  with_tool(() => {
    // Each field of either file that holds a number, and whether it may be written so.
    for (number, ignored, good, times, is_allowed) in [
      (written, "1", "1", "1", is_plain),
      ("1", written, "1", "1", true),
      ("1", "1", written, "1", is_plain),
      ("1", "1", "1", written, is_plain and 1 <= whole <= 1_000_000),
    ] {
      articles =
        "\{\"old\": \{\"number\": {ignored}}, \"number\": {number} , \"rating\": {ignored},"
          + " \"title\": \"v1.0\", \"body\": \"\", \"archived\": {is_archived}}"
      queries = "\{\"query\": \"vpn\", \"good\": [{good}], \"times\": {times}}"
      outcome = run_on(articles, queries, "compare")
      expect outcome.exit_code == if is_allowed { 0 } else { 2 }
      expect outcome.stdout.is_empty() == not is_allowed
    }
  })
}

// A stricter reader would refuse these, along with a number's point.
test "an article may have half of an emoji, and repeat an ignored field" with scenarios {
  odd = few_articles.replace(`"Ann"`, `"Ann", "author": 4.0`).replace("help", `help \ud83d`)
  with_tool(() => {
    expect search_in(odd, "vpn") == search_in(few_articles, "vpn")
  })
}

test "damaged articles are searched or refused" (position: u16, new_byte: u8?) with scenarios {
  var damaged = copy few_articles.bytes
  at = Int(position) % damaged.size
  if new_byte is some(byte) { damaged[at] = byte } else { damaged.truncate(at) }
  with_tool(() => {
    outcome = search_in(damaged, "vpn")
    is_refused = outcome.exit_code == 2 and outcome.stderr.starts_with("truelengths: articles:")
    expect if is_refused { outcome.stdout == "" } else { outcome.exit_code == 0 }
  })
}

test "a saved query with an unknown field is refused" with scenarios {
  with_tool(() => {
    expect run_on(swapping, `{"query": "vpn", "god": [1]}`, "compare")
      == refused("queries:1: god isn't allowed here. Did you mean good?")
  })
}

test "compare prints nothing if a later query is wrong, and names its line" with scenarios {
  queries = """
    \{"query": "vpn"}

    \{"query": "leave", "god": [108]}
    """
  with_tool(() => {
    expect run_on(demo, queries, "compare")
      == refused("queries:3: god isn't allowed here. Did you mean good?")
  })
}

test "compare checks times and must, but doesn't use them" with scenarios {
  with_tool(() => {
    plain = run_on(swapping, `{"query": "vpn"}`, "compare")
    expect plain.exit_code == 0
    for fields in [`"times": 1, "must": false`, `"times": 1000000, "must": true`] {
      expect run_on(swapping, "\{\"query\": \"vpn\", {fields}}", "compare") == plain
    }

    for (field, problem) in [
      (`"times": 0`, `"times": must be 1 to 1000000`),
      (`"times": 1000001`, `"times": must be 1 to 1000000`),
      (`"times": 1.5`, `"times": must be a whole number`),
      (`"times": "2"`, `"times": must be a whole number`),
      (`"times": null`, `"times": is null`),
      (`"must": 1`, `"must": must be true or false`),
      (`"must": null`, `"must": is null`),
    ] {
      expect run_on(swapping, "\{\"query\": \"vpn\", {field}}", "compare")
        == refused("queries:1: {problem}")
    }
  })
}

test "tune refuses to skip a must query, or every query" with scenarios {
  judged = `{"query": "vpn", "good": [101]}`
  good = each("[112]", "[999]", "[]")
  with_tool(() => {
    must = "\{\"query\": \"fax\", \"good\": {good}, \"must\": true}"
    problem = "a must query needs a good answer that's a live article"
    expect run_on(demo, "{judged}\n{must}\n", "tune") == refused("queries:2: {problem}")
    expect run_on(demo, "\n\n{must}\n{must}", "tune") == refused("queries:3: {problem}")

    for queries in ["", must.replace("true", "false")] {
      expect run_on(demo, queries, "tune")
        == refused("queries: no query has a good answer that's a live article")
    }

    expect run_on(demo, `{"query": "vpn", "good": [101], "times": 0}`, "tune")
      == refused(`queries:1: "times": must be 1 to 1000000`)
    expect run_on(demo, `{"query": "vpn", "good": [101], "line": 7}`, "tune").exit_code == 2
  })
}
