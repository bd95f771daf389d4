// Articles for the tests of several modules.
import ./catalog { Article, Catalog, Number }
import ./index { Index }

pub fn article(number: Number, title: Str, body: Str) -> Article {
  Article { number, title, body, is_archived: false }
}

pub fn archived(number: Number, title: Str, body: Str) -> Article {
  Article { number, title, body, is_archived: true }
}

pub fn index_of(articles: [Article]) -> Index {
  var catalog = Catalog.new()
  for added in articles { catalog.add(added) }
  Index.new(catalog)
}

// With so few words, generated articles often match and often tie.
pub type Word = vpn | reset | leave | the

// A generated article. The padding reaches the lengths that the one-byte code rounds.
pub data Draft {
  number: u8,
  title: List<Word>,
  body: List<Word>,
  title_padding: Int where 0 <= it <= 40,
  body_padding: Int where 0 <= it <= 300,
  is_archived: Bool,
}

pub fn text_of(words: [Word]) -> Text { words.map(word => word.name).join(" ") }

// Leaves out each draft whose number is already used, since a catalog refuses those.
pub fn articles_of(drafts: [Draft]) -> List<Article> {
  var articles = List<Article>()
  for draft in drafts {
    if articles.any(earlier => earlier.number == draft.number) { continue }
    articles.push(Article {
      number: draft.number,
      title: text_of(draft.title) + " pad".repeat(draft.title_padding),
      body: text_of(draft.body) + " pad".repeat(draft.body_padding),
      is_archived: draft.is_archived,
    })
  }

  articles
}
