// The Go side of old_search.stet. stet adds its types and a main function to this package.
package main

import (
	"math"

	"truelengths/oldsearch"
)

type OldIndex struct{ index oldsearch.Index }

func Words(text string) []string { return oldsearch.Words(text) }

func Ln(x float64) float64 { return math.Log(x) }

func NewOldIndex() *OldIndex { return &OldIndex{} }

func (o *OldIndex) Add(article Article) {
	o.index.Add(oldsearch.Article{
		Number:   int64(article.Number),
		Title:    article.Title,
		Body:     article.Body,
		Archived: article.IsArchived,
	})
}

func (o *OldIndex) Postings(word string) []Posting {
	stored := o.index.Postings[word]
	postings := make([]Posting, len(stored))
	for i, posting := range stored {
		postings[i] = Posting{
			Position: posting.Position,
			Counts:   Counts{Title: posting.Counts[oldsearch.Title], Body: posting.Counts[oldsearch.Body]},
		}
	}
	return postings
}

// The old index has only a code for each length, but an article's counts add up to the true one.
func (o *OldIndex) TrueLengths() []Counts {
	lengths := make([]Counts, o.index.Size())
	for _, postings := range o.index.Postings {
		for _, posting := range postings {
			lengths[posting.Position].Title += posting.Counts[oldsearch.Title]
			lengths[posting.Position].Body += posting.Counts[oldsearch.Body]
		}
	}
	return lengths
}

func (o *OldIndex) Search(query string) []OldHit {
	found := o.index.Search(query)
	hits := make([]OldHit, len(found))
	for i, hit := range found {
		hits[i] = OldHit{Number: Int(hit.Number), Millionths: Int(hit.Score)}
	}
	return hits
}
