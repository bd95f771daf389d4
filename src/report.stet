// The text that the commands print.
import unicode
import ./catalog { Catalog }
import ./ranking { Hit }

pub fn results(catalog: Catalog, hits: [Hit]) -> Text {
  if hits.is_empty() { return "No article matches.\n" }

  var rows: List<List<Text>> = [["rank", "score", "article", "title"]]
  for place, hit in hits {
    rows.push(["{place + 1}", "{hit.score}", "#{hit.number}", catalog.title(hit.number)])
  }

  unicode.format_table(rows, [:right, :right, :right])
}
