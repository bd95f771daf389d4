// The older Go module, in oldsearch/. It still splits and counts words, and its own ranking is what
// the new one is compared with.
import ./catalog { Article, Number }

// A number of words in each field of an article.
pub data Counts { title: u32, body: u32 }

// How often a word occurs in the article at this position, in the order that they were added.
pub data Posting { position: Size, counts: Counts }

pub data OldHit { number: Number, millionths: Int }

pub foreign type OldIndex

pub port OldSearch {
  words(text: Str) readonly -> List<Text>
  ln(x: F64) readonly -> F64  // The logarithm that it uses for a word's rarity.
  OldIndex.new() -> OldIndex
  OldIndex.add(edit self, article: Article)
  OldIndex.postings(self, word: Str) readonly -> List<Posting>
  OldIndex.true_lengths(self) readonly -> List<Counts>
  OldIndex.search(self, query: Str) readonly -> List<OldHit>
}
