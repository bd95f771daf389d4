package oldsearch

import (
	"slices"
	"testing"
)

func expectHits(t *testing.T, articles []Article, query string, want ...Hit) {
	t.Helper()
	var index Index
	for _, article := range articles {
		index.Add(article)
	}
	if got := index.Search(query); !slices.Equal(got, want) {
		t.Errorf("%q: got %v, want %v", query, got, want)
	}
}

func TestWords(t *testing.T) {
	got := Words(" Wi-Fi, CAFÉ\t2FA? ")
	if want := []string{"wi", "fi", "café", "2fa"}; !slices.Equal(got, want) {
		t.Errorf("got %q, want %q", got, want)
	}
}

func TestLengthCode(t *testing.T) {
	stored := map[int]int{0: 0, 15: 15, 16: 16, 17: 16, 18: 18, 1023: 960, 1024: 1024, 1<<32 - 1: 15 << 28}
	for length, want := range stored {
		if got := decodeLength(encodeLength(length)); got != want {
			t.Errorf("%d is stored as %d, want %d", length, got, want)
		}
	}
}

// Every field has the average length, so a word scores its rarity, ln 2, and twice that in a title.
func TestFieldsAreScoredSeparately(t *testing.T) {
	articles := []Article{{Number: 1, Title: "help", Body: "vpn"}, {Number: 2, Title: "vpn", Body: "help"}}
	expectHits(t, articles, "VPN vpn", Hit{2, 1386294}, Hit{1, 693147})
	expectHits(t, articles, "printer")
	expectHits(t, nil, "vpn")
}

func TestTiesGoByNumberAndArchivedArticlesAreSkipped(t *testing.T) {
	articles := []Article{
		{Number: 9, Body: "vpn"},
		{Number: 1, Body: "vpn", Archived: true},
		{Number: 4, Body: "vpn"},
	}
	expectHits(t, articles, "vpn", Hit{4, 182322}, Hit{9, 182322})
}
