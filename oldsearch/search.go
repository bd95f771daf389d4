package oldsearch

import (
	"cmp"
	"math"
	"slices"
)

// BM25's usual constants.
const (
	k1 float64 = 1.2
	b  float64 = 0.75
)

var boosts = [fieldCount]float64{Title: 2, Body: 1}

// Hit is an article that has one of a query's words.
type Hit struct {
	Number int64
	Score  int64 // In millionths, so that a sum doesn't depend on the order of the words.
}

// Search returns every article that has a word of the query, by falling score and then by number.
func (index *Index) Search(query string) []Hit {
	words := Words(query)
	slices.Sort(words)

	scores := map[int]int64{}
	for _, word := range slices.Compact(words) {
		for field := range fieldCount {
			index.scoreField(index.Postings[word], field, scores)
		}
	}

	hits := make([]Hit, 0, len(scores))
	for position, score := range scores {
		hits = append(hits, Hit{index.entries[position].number, score})
	}
	slices.SortFunc(hits, func(x, y Hit) int {
		return cmp.Or(cmp.Compare(y.Score, x.Score), cmp.Compare(x.Number, y.Number))
	})
	return hits
}

// scoreField adds one word's BM25 score in one field, as if the other field didn't exist.
func (index *Index) scoreField(postings []Posting, field int, scores map[int]int64) {
	holders := 0.0
	for _, posting := range postings {
		if posting.Counts[field] > 0 {
			holders++
		}
	}

	articles := float64(index.Size())
	rarity := float32(math.Log(1 + (articles-holders+0.5)/(holders+0.5)))
	average := float64(index.totalWords[field]) / articles
	for _, posting := range postings {
		count := float64(posting.Counts[field])
		if count == 0 {
			continue
		}

		length := float64(decodeLength(index.entries[posting.Position].lengthCodes[field]))
		// The conversion stops some processors from fusing this product with the sum below.
		damping := float64(k1 * (1 - b + b*length/average))
		score := float64(rarity) * (count * (k1 + 1) / (count + damping))
		scores[posting.Position] += int64(math.Round(boosts[field] * score * 1e6))
	}
}
