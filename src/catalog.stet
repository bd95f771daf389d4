// The knowledge base's articles. Archived ones stop here: only their numbers are kept.
import json { Json }

pub type Number = Int where it >= 0

pub data Article { number: Number, title: Text, body: Text, is_archived: Bool }

// "archived" has no default, so that a misspelling can't bring an article back.
pub Article is Json { is_archived as "archived" }

pub type Status = live(title: Text) | archived

pub data DuplicateNumber { number: Number }

pub type Catalog { pub readonly live: List<Article> = [], statuses: Map<Number, Status> = Map() }
  claim every article in @live { not article.is_archived }
  claim every article in @live { @statuses.get(article.number) is some(:live(_)) }
  // `live` has each live article once, so its size is the number of live articles.
  claim @live.all_distinct(article => article.number)
  claim @live.size == @statuses.values().count(status => status is :live(_))

pub fn Catalog.new() -> Catalog {
  claim result.live.is_empty()

  Catalog {}
}

pub fn Catalog.add(edit self, take article: Article) {
  // Each live article is kept, and an archived one changes nothing that a search reads.
  claim fails == ((old self).status(old article.number) is not none)
  claim @live
    == if fails or old article.is_archived { old @live } else { old @live + [old article] }
  claim if succeeds and old article.is_archived { @status(old article.number) is some(:archived) }
  claim every number: Number {
    if (old self).status(number) is not none { @status(number) == (old self).status(number) }
  }

  if @statuses.has(article.number) { fail DuplicateNumber { number: article.number } }
  @statuses[article.number] = if article.is_archived { :archived } else { :live(article.title) }
  if not article.is_archived { @live.push(article) }
}

// Returns none if no article has this number.
pub fn Catalog.status(self, number: Number) -> Status? { @statuses.get(number) }

pub fn Catalog.is_live(self, number: Number) -> Bool { @status(number) is some(:live(_)) }

// The claims ask this and not `is_live`, so that a slip in that can't change them too.
pub spec fn Catalog.has_live(self, number: Int) -> Bool { @statuses.get(number) is some(:live(_)) }

pub fn Catalog.title(self, number: Number) -> Str {
  some(:live(title)) = @statuses.get(number) else panic("only live articles are shown")
  title
}
