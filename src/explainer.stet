// Works out the explanations of a comparison's swaps, and has each swap reported once.
import ./catalog { Number }
import ./comparison { Comparison, Move, Swap, SwapFinder, is_noticed }
import ./explanation { Breakdown, Effect, Explanation, Share, WordLimit }
import ./ranking { Match }
import ./report

pub type Explainer {
  pub readonly compared: read Comparison,
  pub readonly word_limit: WordLimit?,
  positions: Map<Number, Size>,  // Where each article is among the matches.
}
  claim every number, at in @positions {
    at < @compared.found.matches.size and @compared.found.matches[at].number == number
  }

pub fn Explainer.new(compared: Comparison, word_limit: WordLimit?) -> Explainer {
  claim identical(result.compared, compared) and result.word_limit == word_limit

  matches = compared.found.matches
  var positions = Map<Number, Size>()
  positions.reserve(matches.size)
  for position, article in matches { positions[article.number] = position }

  Explainer { compared, word_limit, positions }
}

fn Explainer.article(self, move: Move) -> read Match {
  claim result.number == move.number and @compared.found.matches.has(result)

  @compared.found.matches[@positions.get(move.number) else panic("a ranked article matched")]
}

// Takes one of the comparison's swaps.
pub fn Explainer.explain(self, swap: Swap) -> Explanation {
  claim result.swap == swap

  // Causes and shares come from the swap's own articles, and the comparison's counts and settings.
  claim before explanation.causes(found, riser, faller, settings) {
    identical(found, @compared.found)
      and identical(settings, @compared.settings)
      and riser == @article(swap.riser)
      and faller == @article(swap.faller)
  }

  claim before explanation.shares(found, _, settings) {
    identical(found, @compared.found) and identical(settings, @compared.settings)
  }

  claim before Breakdown.of(riser, faller, limit) {
    riser == explanation.shares(@compared.found, @article(swap.riser), @compared.settings)
      and faller == explanation.shares(@compared.found, @article(swap.faller), @compared.settings)
      and limit == @word_limit
  }

  found = @compared.found
  settings = @compared.settings
  riser = @article(swap.riser)
  faller = @article(swap.faller)
  Explanation {
    swap,
    causes: explanation.causes(found, riser, faller, settings),
    terms: found.terms,
    breakdown: Breakdown.of(
      explanation.shares(found, riser, settings),
      explanation.shares(found, faller, settings),
      @word_limit,
    ),
    whole: Effect {
      riser: whole_share(riser, swap.riser),
      faller: whole_share(faller, swap.faller),
    },
  }
}

fn whole_share(article: Match, move: Move) -> Share {
  Share { counts: article.lengths, before: move.before.score, after: move.after.score }
}

// Passes on one swap's text at a time, since a large `top` can give very many.
pub fn Explainer.each_swap<E>(self, top: Int, add: fn(Text) fails E) {
  // It reports each swap once, and nothing else.
  claim before report.swap(shown) {
    @compared.moves.has(shown.swap.riser)
      and @compared.moves.has(shown.swap.faller)
      and is_noticed(shown.swap.riser, shown.swap.faller, top)
      and not is_reported(shown.swap)
  }

  claim if succeeds { are_reported(@compared.moves, top, top) }

  // What it reports is this explainer's own work.
  claim before Explainer.explain(explainer, _) { identical(explainer, self) }
  claim before report.swap(shown) {
    last Explainer.explain returned explained and identical(shown, explained)
  }

  var finder = SwapFinder.new(@compared.moves, top)
  while finder.next_swaps() is some(swaps) {
    // The swaps reported so far are just those of the risers that have had their turn.
    invariant are_reported(@compared.moves, finder.done, top)
    invariant every report.swap(shown) returned _ { shown.swap.riser.after.rank <= finder.done }

    for at, swap in swaps {
      invariant every report.swap(shown) returned _ {
        shown.swap.riser.after.rank < finder.done or swaps[..at].has(shown.swap)
      }

      invariant every earlier in swaps[..at] { is_reported(earlier) }

      add(report.swap(@explain(swap)))
    }
  }
}

// Each swap whose riser has one of the first `count` ranks has had its table.
spec fn are_reported(all_moves: [Move], count: Int, top: Int) -> Bool {
  every riser in all_moves {
    every faller in all_moves {
      if riser.after.rank <= count and is_noticed(riser, faller, top) {
        is_reported(Swap { riser, faller })
      }
    }
  }
}

spec fn is_reported(swap: Swap) -> Bool {
  any report.swap(shown) returned _ { shown.swap == swap }
}
