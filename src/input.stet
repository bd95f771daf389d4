// Reads the input files, which have a JSON object on each line.
import cli
import io
import json { Json }
import ./catalog { Article, Catalog, DuplicateNumber, Number }

pub data BadInput { message: Text }

pub type Times = Int where 1 <= it <= 1_000_000

pub data SavedQuery {
  query: Text,
  good: List<Number> = [],  // The articles that are known to answer it.
  times: Times = 1,         // How often it's asked.
  is_must: Bool = false,    // Whether it must not get worse.
  line: Int = 0,            // Where it is in the file.
}

SavedQuery is Json {
  is_must as "must"
  skip line
}

pub fn read_catalog(file: cli.File) -> Catalog {
  var catalog = Catalog.new()
  each_record(file, (line, _) => catalog.add(read_article(line)))
  catalog
}

fn read_article(line: [u8]) -> Article {
  article = json.decode<Article>(line)
  refuse_number_with_point(line)
  article
}

data WrittenNumber is Json { number: json.RawJson }

// An article's number has to be written with no point, as a saved query's good answers are. That
// takes a second look at the line, since an article may have fields that we ignore, and the
// decoders that allow those all read 1.0 as 1.
fn refuse_number_with_point(line: [u8]) {
  if json.decode<WrittenNumber>(line).number.text().has('.') {
    fail json.Error {
      path: "number",
      reason: "must be a whole number, without a point",
    }.with_logged_path("number")
  }
}

pub fn read_queries(file: cli.File) -> List<SavedQuery> {
  var queries = List<SavedQuery>()
  each_record(file, (line, line_number) => {
    queries.push(SavedQuery { ..json.decode_strict<SavedQuery>(line), line: line_number })
  })

  queries
}

// Skips blank lines, and adds the file and the line to any failure.
fn each_record(file: cli.File, handle: fn([u8], Int) fails json.Error | DuplicateNumber) {
  var line_number = 0
  io.reader(file.path()).each_line(line => {
    line_number += 1
    if not line.trim().is_empty() { handle(line, line_number) }
  }) catch e {
    location = "{file.text()}:{line_number}"
    fail BadInput {
      message: match e {
        io.Error(error) => "{error.unquoted()}"
        // The decoder sees one line at a time, so its own line number would mislead.
        json.Error(error) => "{location}: {"{error}".trim_prefix("line 1: ")}"
        DuplicateNumber(duplicate) => "{location}: there's already an article {duplicate.number}"
      },
    }
  }
}
