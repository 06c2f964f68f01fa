# Reviews

## 2027-01-09, at 4072cfd
**No bug found.**

### What I tried
All of it went through callers that aren't committed.
- 48,000 drawn search plans, 36,000 of them with a home source, and 12,000 sampling plans, against a model
  of my own. They had many ties, free and huge prices, the largest sizes and budgets, empty samples, changed
  texts, removed sources, and a save and a load. All agreed. They had no reports, which I tried by hand.
- Some 70 pairs of spellings, and about 80,000 characters decomposed, in each case and without accents.
- A document of a million words, one of 600,000 accents, a query of 20,000 words, 40,000 tied sources and
  200,000 samples of one document. Each took under a second. Removing 40,000 sources one by one took 12 s,
  and changing 40,000 texts of one sample took 10 s. Both are far beyond what SPEC.md describes.
- The demo, and README.md's three examples in a new project. The examples print what they say.

### For the owner to decide
These follow README.md and NOTES.md, so they aren't bugs, but each could hurt a user. Unless it says otherwise,
a source costs 10 a query and 1 a result, returns up to 50, and has one sample of 100. Sources a, b and h
have stated sizes of 10,000, 10,000 and 5,000, and 30, 10 and 0 hits.

1. **Naming a home source can send the budget to an archive with no hits.** With a at 35 a query, a budget
   of 50 and b as home, b is asked for 10 and h for 20, though b is expected to hold 1,000 answers and h none.
2. **A costly home source can take the whole search, or silently miss it.** With h as home at 95 a query, a
   budget of 100 asks only h, for 5. A budget of 95 asks a and b, and not h. A home source with no hits can
   also crowd out an unsampled one, which `plan` never allows.
3. **One hit hides every archive that has none.** An archive of 100 with one hit, beside one of a million
   with none, gives a plan for a single result. It spends 11 of a budget of 1,000.
4. **A misleading sample keeps winning.** An archive of a million, whose sample is all hits, had totals of 0
   for three queries. It's listed as overstating, but for one of those queries it still gets all of a budget
   of 60, and a gets nothing.
5. **Adding a sample twice, as in a retry, wrecks the size.** Two samples with one repeat give `:about(5000)`.
   Adding the second again gives `:about(293)`, and `plan_sampling` doesn't call that unsure.
6. **An empty archive can take every round of sampling.** With no stated size, it gets all of a budget of 240
   each round, while an unsampled archive with a stated size of 1,000 waits.
7. **Pages can clear what totals showed, without contradicting them.**
   - Six queries each had a total of 100, where a million was forecast. Full pages of 20 for the first three
     then cleared the sample.
   - Three queries each had a total of 900, in an archive of 1,000 whose sample had no hits. With `max_results`
     at 100, one page with 80 good answers of 100 then cleared it. Only overstatements outlast pages.
8. **Damaged bytes can load as another catalog.** Of 648 single-bit flips in a small one, 174 loaded, and one
   of those had its unavailable source asked.
9. **A stated size that's too low sticks.** An archive stated as 0 gets one sample of one document. After that
   it's never sampled again, and is asked for one result.
10. **Some marks in romanized names count as letters.** "Quran" doesn't match "Qurʾān", nor "Gorkii" "Gorʹkiĭ",
    and library catalogs often spell names that way.
