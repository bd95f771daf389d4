// Articles for the tests of several modules.
import ./catalog { Article, Number }

pub fn article(number: Number, title: Str, body: Str) -> Article {
  Article { number, title, body, is_archived: false }
}

pub fn archived(number: Number, title: Str, body: Str) -> Article {
  Article { number, title, body, is_archived: true }
}
