// Package oldsearch is the knowledge base's older search. It counts words, stores each length in
// one byte, and scores titles and bodies separately.
package oldsearch

import (
	"strings"
	"unicode"
)

// The fields of an article, as indexes into an array that has a value for each.
const (
	Title = iota
	Body
	fieldCount
)

// Article is what the knowledge base stores.
type Article struct {
	Number      int64
	Title, Body string
	Archived    bool
}

// Posting says how often a word occurs in each field of one article.
type Posting struct {
	Position int // Articles are numbered from 0, in the order that they were indexed.
	Counts   [fieldCount]uint32
}

type entry struct {
	number      int64
	lengthCodes [fieldCount]byte
}

// Index holds the word counts. Its zero value is an empty index.
type Index struct {
	Postings   map[string][]Posting // Each word's postings are in order of position.
	entries    []entry
	totalWords [fieldCount]int64
}

// Words splits text into runs of letters, digits and combining marks, in lower case.
func Words(text string) []string {
	return strings.FieldsFunc(strings.ToLower(text), func(r rune) bool {
		return !unicode.IsLetter(r) && !unicode.IsDigit(r) && !unicode.IsMark(r)
	})
}

// Size returns the number of articles in the index.
func (index *Index) Size() int { return len(index.entries) }

// Add counts an article's words, unless it's archived.
func (index *Index) Add(article Article) {
	if article.Archived {
		return
	}
	if index.Postings == nil {
		index.Postings = map[string][]Posting{}
	}

	added := entry{number: article.Number}
	for field, text := range [fieldCount]string{article.Title, article.Body} {
		words := Words(text)
		added.lengthCodes[field] = encodeLength(len(words))
		index.totalWords[field] += int64(len(words))
		for _, word := range words {
			index.count(word, field)
		}
	}
	index.entries = append(index.entries, added)
}

// count records one use of a word in the article that's being added.
func (index *Index) count(word string, field int) {
	position := index.Size()
	postings := index.Postings[word]
	if len(postings) == 0 || postings[len(postings)-1].Position != position {
		postings = append(postings, Posting{Position: position})
		// The word is a slice of its article, which the key would otherwise keep in memory.
		index.Postings[strings.Clone(word)] = postings
	}
	postings[len(postings)-1].Counts[field]++
}
