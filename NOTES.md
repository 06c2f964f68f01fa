# Notes

## Rules that must always hold
1. No plan, for a search or for sampling, costs more than my budget or uses a source that I marked
   unavailable.
2. With equal sample evidence and cost, a larger collection never ranks below a smaller one.
3. A source that I haven't sampled is marked unknown, and is never treated as empty. If it's available, it
   never waits for samples while what's left, plus all that's spent on sampled sources, could pay for what
   it needs.
4. An archive is never thought to be smaller than what I've already seen of it.
5. Budget isn't left unspent while a source that the plan is considering could use it, or while a place is
   free and it could buy a result from a candidate that isn't asked.
6. A sample is only called misleading after real searches have contradicted it.
7. A page that shows no more than a total did for the same query never clears that total's
   overstatement, while it's still among the last five and the source's samples and size are unchanged.
8. A call changes only the source that I name, and only `set_available` brings an unavailable one back.
9. Naming a home source changes only that plan's requests. It never gets that source fewer results, and
   while a source that could be asked has hits, it never gets another asked whose sample has none.
10. A program that imports the package can be released, whichever of its calls it uses.
11. Every catalog that an earlier version saved loads, and its documents match by today's rules for words.

## Other rules
### Words
- A word is a run of letters and digits. Case and accents are ignored, and there's no stemming.
  The Russian й isn't и, and vowel signs, as in Hindi, and Japanese voicing marks have to match.
- A voicing mark directly after a kana is part of it, however it's typed, and even if Unicode has no one
  character for the pair. Anywhere else it's ignored, but ゛ and ゜ end a word. That includes one after
  ー, or after another mark, unless Unicode makes that one and its kana a single character, such as ガ.
- A symbol that stands for letters or digits, such as ™ or ½, is read as those, apart from the words
  beside it. A raised or lowered digit is a digit, so CO₂ is CO2, and a footnote's ¹ joins its word.
- The signs ℹ, U+FDFA and U+FDFB count as symbols. Other ligatures, such as ﬂ and U+FDF2, stay in their words.

### Samples and sizes
- A source's samples are pooled, and a document counts once. If its text changes, the latest is kept.
- An id that's twice in one sample isn't an overlap. An empty sample changes nothing.
- The size is Schnabel's estimate with Chapman's correction. Until two samples overlap it's `:at_least`.
- A stated size replaces the estimate. If more documents than that have been seen, the size is
  `:at_least` the number seen.

### Ranking
- A source's expected answers are its sample's rate of hits times its size, rounded up.
- A tie goes to a sampled source over an unknown one, then to the larger, then to the one whose first
  result is cheaper, and then to the one that was added first.
- "Larger" goes by the size that the caller stated, or else by the estimate.
- An unknown source is planned for as if it had the mean of the sampled sources' estimates, but no
  more than its stated size, and at least 1. In a tie, one of unknown size counts as the largest.
- An unavailable source keeps its place in the ranking.

### Dividing the budget
- A plan has `max_sources` places. It considers that many of the candidates (see README.md) in order of
  rank, and divides the budget among those. It may ask fewer.
- If no candidate has hits, all that are considered get equal weight. But before a sampled one gets
  anything, each unknown one gets its first result, in order of rank, as far as the budget goes.
- Spending is in proportion to expected answers, and a source isn't asked until its share covers its
  cost per query. So a cheap source may be asked when a costly one above it isn't. But the best source
  is only left out if those that are asked hold more between them.
- A source that could use more results gets no fewer than a lower one whose prices are both as high,
  give or take a 64th.
- Once the budget is divided, any unused places go down the ranking to the other candidates. Each is asked
  for as many results as it could use and what's left can buy, or is skipped if that's none.
- A sampled source isn't asked for more than its expected answers, or with no hits, for more than one
  hit would stand for. An unknown one isn't asked for more than its stated size, or 1 if that's 0.
- Budget that nobody can use is left unspent. Requests are in order of rank, even with a home source.

### A home source
- Its first page is 10 results, or fewer if its `max_results`, the limits on one request, above, or the
  whole budget allow fewer. If the usual plan asks it for that many, that's the plan.
- Otherwise its page takes one of the places, and the others share the remaining budget and places. Its
  hits count in the mean for unknown sources.
- Whether there are hits to go by is decided with the whole budget, and with the home source counted. If
  there are, the others are weighed by their expected answers.
- What the others leave then buys it more results, if it's a candidate and charges for each.

### Misleading samples
- A report is compared with what the sample predicts when the report is made. The prediction is wrong
  if it's out by more than a factor of 3, after allowing two standard deviations for luck in the hits.
- With two hits or more, finding under a thirtieth of the prediction is an overstatement, whatever the
  allowance for luck. For any overstatement, a page must also have under a third of the results requested.
- A page counts as a request for no more than the source's `max_results`, since it can't return more.
- A sample is misleading if it was wrong in the same direction for 3 of the last 5 different queries
  that could have shown that error. A query that's reported again replaces its earlier report.
  A query of one word is the same query with either matching.
- But a page leaves an overstatement that came from a total as it is, along with its age, while it's
  still among those last five. After that, a page for its query counts as usual. So does a page whose
  good answers, taken as a total, would be no overstatement.
- A misleading sample isn't demoted. It keeps its effect until the caller replaces it.
- A sample can be misleading when only the size was wrong. A good one whose size is `:at_least` can be
  listed as understating, and stating the true size doesn't clear it.
- Later reports can clear a sample, and so does `forget_samples`. Adding a sample doesn't.
- A report on an unsampled source has no effect. One on an unavailable source counts as usual.

### Planning samples
- A sample has the sample size's documents, or the source's stated size if that's smaller, but at least
  1. It costs a result for each document, and a query for each `max_results` documents or part of that.
- An available source has the first of these reasons that fits, or else needs nothing.
  - *Unknown:* it has no sampled documents.
  - *Misleading:* it's listed as misleading. But one that only understates, and fits *unsure*, is unsure.
  - *Unsure:* it has no stated size, and fewer than ten repeats, counted as for the size estimate.
  - *Thin:* its size is more than the documents seen.
- Spending goes in four steps. In the first three, a source that what's left can't pay for is skipped,
  and waits. A thin source never waits.
  1. Each unknown source gets one sample if its size is stated, and otherwise two or none. Larger sources
     go first, and an unknown size is larger than any that can be stated.
  2. Each misleading source, likewise. One with no stated size is ordered by its estimate. A stated size
     that's below the documents seen still caps the new sample, but the order goes by the number seen.
  3. Each unsure source gets one. Those that have had only one sample go first, and otherwise the
     thinnest. An empty sample doesn't count as one.
  4. One at a time, a sample goes to the thinnest unsure or thin source that what's left can pay for. A
     source gets no more once its thinness is 1 or less, or it has ten in this plan, even if they're free.
- Thinness is the source's present size, divided exactly by its documents seen plus those planned so far.
- Every tie goes to the source that was added first. Budget that nobody can use is left unspent.
- Entries are in the order first chosen, and waiting sources in the order skipped. An entry's `cost` is for
  all of its samples.

### Saving
- In a catalog that was saved before totals were told apart, every error counts as a page's.
- The first version kept a word's `:any_word` report apart from its `:all_words` one. Both count until
  that word is reported again, which replaces both. A report that replaces nothing, such as a page that
  agrees with a total, still leaves only the later of the two.
