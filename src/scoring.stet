// BM25: what one word adds to one article's score.
import ./old_search { Counts, OldSearch }

// Each word's score is rounded once, so that totals are exact. They don't depend on the order of
// the words, and two scores that are printed alike really are equal.
pub type Score = Decimal(6)

pub type Lengths = exact | coded
pub type Fields = combined | separate

// The range keeps every score finite.
pub type TitleWeight = F64 where 0.001 <= it <= 1000.0, "must be from 0.001 to 1000"

pub data Settings {
  lengths: Lengths = :exact,
  fields: Fields = :combined,
  title_weight: TitleWeight = 2.0,
}

// The settings that score as the old module does.
pub const compatible = Settings { lengths: :coded, fields: :separate, title_weight: 2.0 }

const k1: F64 = 1.2  // How slowly a repeated word stops adding to the score.
const b: F64 = 0.75  // How much a long article is marked down.

// The average lengths of the live articles.
pub data Averages { title: F64, body: F64 }

// How rare a word is among titles, among bodies, and among whole articles.
pub data Rarity { title: F64, body: F64, article: F64 }

// Takes the word's counts in each article that has it, and the number of live articles.
pub fn Rarity.of(holders: [Counts], article_count: Size) -> Rarity {
  Rarity {
    title: rarity(holders.count(counts => counts.title > 0), article_count),
    body: rarity(holders.count(counts => counts.body > 0), article_count),
    article: rarity(holders.size, article_count),
  }
}

// The result is rounded to an F32, as the old module's is. The logarithm has to be Go's, since
// Stet's may differ in its last bit, and that can change which F32 is nearest.
fn rarity(holder_count: Int, article_count: Int) -> F64 {
  holders = F64(holder_count)
  F64(F32(OldSearch.ln(1.0 + (F64(article_count) - holders + 0.5) / (holders + 0.5))))
}

// Returns a length as it comes back from the old one-byte code, which keeps its four highest bits.
pub fn coded_length(length: u32) -> u32 {
  var step: u32 = 1
  while length / step >= 16 { step *= 2 }
  length - length % step
}

fn Settings.seen_length(self, length: u32) -> F64 {
  match @lengths {
    :exact => F64(length)
    :coded => F64(coded_length(length))
  }
}

pub fn Settings.word_score(
  self,
  counts: Counts,
  lengths: Counts,
  rarity: Rarity,
  averages: Averages,
) -> Score {
  title_length = @seen_length(lengths.title)
  body_length = @seen_length(lengths.body)
  match @fields {
    :combined => rounded(
      bm25(
        rarity.article,
        count: @title_weight * F64(counts.title) + F64(counts.body),
        length: @title_weight * title_length + body_length,
        average: @title_weight * averages.title + averages.body,
      )
    )
    :separate => {
      title = bm25(rarity.title, F64(counts.title), title_length, averages.title)
      body = bm25(rarity.body, F64(counts.body), body_length, averages.body)
      rounded(@title_weight * title) + rounded(body)
    }
  }
}

// The operations are in the old module's order, since another order could round differently.
fn bm25(rarity: F64, count: F64, length: F64, average: F64) -> F64 {
  if count == 0.0 { return 0.0 }  // The average is 0 if this field is empty in every article.
  damping = k1 * (1.0 - b + b * length / average)
  rarity * (count * (k1 + 1.0) / (count + damping))
}

fn rounded(score: F64) -> Score {
  Score.units((score * 1e6).round().to_int() else panic("a word's score is finite and small"))
}
