# Reviews

## 2027-01-09, at 84d38ae: a second review
**Four bugs found.** The first stops users from shipping, and the others are small. Unless it says otherwise, a
source costs 10 a query and 1 a result, returns up to 50, has a stated size of 10,000 and has one sample of 100.

### Bugs, worst first
1. **A program that plans a search can't be released.**
   - *Input:* Run `stet new portal tool`, and in it `stet add PATH/TO/THIS/FOLDER portal/scout`. Remove the starter's
     src/rules.stet, src/main.tests and test/run.sh, put README.md's first example in src/main.stet, and run `stet release`.
   - *Right:* A release. SPEC.md asks for a package that other programs import, and that's how they ship.
   - *Got:* Exit code 1 each time, and `release: FAILED: the claim at deps/portal.scout/src/requests.stet:83 isn't proved.`
     It says that the claim leads to `ArchiveSize.documents`, "which is ordinary code that may panic or never return".
     `stet prove --thorough` fails there too. So do releases of the home example, and of a `main` that only prints
     `Catalog().plan(Query("flood"), 60).cost`. That one releases with the package at 53c5a74, and not at 3e6f2a9.
   - *What doesn't show it:* The package's own `stet release`, the caller's `stet build` and `stet prove deps`, and a
     release of the sampling example all pass. This was with stet 20270105-b000e3838.
2. **The symbols ﷺ (U+FDFA), ﷻ (U+FDFB) and ℹ️ (U+2139, U+FE0F) hide the word beside them.**
   - *Input:* Source a has 30 documents that say "The Prophetﷺ said". Source b, of size 100, has one that says
     "prophet". Plan "prophet" with a budget of 100. Likewise "Allahﷻ" for "allah", or "ℹ️Flood warning" for "flood".
   - *Right:* 30 hits, with a asked for 50 and b for 1, as with "Prophet™" or "⚠️Flood". NOTES.md says that a symbol
     that stands for letters is read "apart from the words beside it". Unicode files these three as letters, but
     a reader sees two honorific signs and an emoji.
   - *Got:* Source a has no hits and isn't asked. The plan is one result from b.
3. **A Japanese voicing mark is lost if it's typed as a character of its own.**
   - *Input:* As in 2, but a's documents say "カ゛ス" (gas, with U+309B). Plan "ガス" (gas), and "カス" (dregs).
   - *Right:* 30 hits for the first and none for the second, as with "ｶﾞｽ". NOTES.md says that voicing marks have to match.
   - *Got:* None for the first, and 30 for the second. Ainu's "ト゚" (with U+309A) also matches a plain "ト".
4. **After an upgrade from the first version, one query can count twice against a sample.**
   - *Input:* With the package at 53c5a74, give a source 30 hits for "ash" and "elm". Report `:total(0)` for each as an
     `:any_word` query, and save. Load that in today's version, and report the same for "ash" again.
   - *Right:* It isn't listed. NOTES.md needs three different queries, and a repeat replaces its earlier report.
     Either version by itself gets that right.
   - *Got:* It's listed as overstating, and `plan_sampling` says to replace its sample.

### What I tried
All of it went through callers that aren't committed. Beyond the bugs, nothing broke a written rule.
- 234,000 drawn reports, mixed with new samples, sizes, terms, removals and saves, against a model of my own.
- 1,200 archives of 1 to a million documents, each sampled as planned until it was no longer unsure. At each size, at
  least nine estimates in ten were within a factor of two. 80,000 true totals on real text condemned no sample.
- 146,000 real messages from 184 locales, in each case and decomposed, and 145,000 characters between two words.
- 520,000 plans with the budget raised by 1 at a time, and others with one size doubled or one price halved.
- 500 catalogs that five earlier commits saved, a save of 4.4 GB, 2 million documents, and 200 tasks sharing a catalog.

### For the owner to decide
These follow the written rules, but each could hurt a user. They're numbered on from the first review's ten.

11. **Paging to the end condemns a good sample.** An archive of 1,000 is forecast to have 100 answers for each of three
    queries, and has 110. Reporting that total, and then pages with 50, 50 and 10 good answers of 50, lists it as
    overstating. README.md doesn't say to report only the first page.
12. **So do capped totals.** An archive of a million, with 10 hits, is listed once it has said "10,000" for three
    queries. There's no way to report "10,000 or more".
13. **Words in kana get far too many hits,** since their characters may be anywhere. Of 34,504 real Japanese messages,
    2,006 were hits for "スイス" (Switzerland), and 15 had the word. Korean has the opposite trouble, since a particle
    is part of its word: "홍수" (flood) doesn't match "홍수가".
14. **An archive that grows is never sampled again,** once all of it has been seen. One that grew from 300 to 100,000
    stayed at `:about(300)`. Ten more samples, added by hand, gave `:about(1292)`, and still none was planned.
15. **A stated size that's too high drains the sampling budget.** An archive of 1,000, stated as a million, took 29,520
    of 30,000 over 50 rounds, long after its samples were nearly all repeats. One of 10,000 got the other 480.
16. **One more unit of budget can cut 50 results to 1.** Source a has 10 hits and costs 60 a query, and b has 9 hits.
    A budget of 60 asks b for 50, and a budget of 61 asks only a, for 1.
17. **Archives on other subjects can keep an unsampled one from being asked.** With a budget of 60, a source with 30
    hits and an unsampled one of ten million get 20 each. Add 50 archives with no hits, and the unsampled one gets none.

## 2027-01-09, at 4072cfd
**No bug found.**

### What I tried
All of it went through callers that aren't committed.
- 48,000 drawn search plans, 36,000 of them with a home source, and 12,000 sampling plans, against a model
  of my own. They had many ties, free and huge prices, the largest sizes and budgets, empty samples, changed
  texts, removed sources, and a save and a load. All agreed. They had no reports, which I tried by hand.
- Some 70 pairs of spellings, and about 80,000 characters decomposed, in each case and without accents.
- A document of a million words, one of 600,000 accents, a query of 20,000 words, 40,000 tied sources and
  200,000 samples of one document. Each took under a second. Removing 40,000 sources one by one took 12 s,
  and changing 40,000 texts of one sample took 10 s. Both are far beyond what SPEC.md describes.
- The demo, and README.md's three examples in a new project. The examples print what they say.

### For the owner to decide
These follow README.md and NOTES.md, so they aren't bugs, but each could hurt a user. Unless it says otherwise,
a source costs 10 a query and 1 a result, returns up to 50, and has one sample of 100. Sources a, b and h
have stated sizes of 10,000, 10,000 and 5,000, and 30, 10 and 0 hits.

1. **Naming a home source can send the budget to an archive with no hits.** With a at 35 a query, a budget
   of 50 and b as home, b is asked for 10 and h for 20, though b is expected to hold 1,000 answers and h none.
2. **A costly home source can take the whole search, or silently miss it.** With h as home at 95 a query, a
   budget of 100 asks only h, for 5. A budget of 95 asks a and b, and not h. A home source with no hits can
   also crowd out an unsampled one, which `plan` never allows.
3. **One hit hides every archive that has none.** An archive of 100 with one hit, beside one of a million
   with none, gives a plan for a single result. It spends 11 of a budget of 1,000.
4. **A misleading sample keeps winning.** An archive of a million, whose sample is all hits, had totals of 0
   for three queries. It's listed as overstating, but for one of those queries it still gets all of a budget
   of 60, and a gets nothing.
5. **Adding a sample twice, as in a retry, wrecks the size.** Two samples with one repeat give `:about(5000)`.
   Adding the second again gives `:about(293)`, and `plan_sampling` doesn't call that unsure.
6. **An empty archive can take every round of sampling.** With no stated size, it gets all of a budget of 240
   each round, while an unsampled archive with a stated size of 1,000 waits.
7. **Pages can clear what totals showed, without contradicting them.**
   - Six queries each had a total of 100, where a million was forecast. Full pages of 20 for the first three
     then cleared the sample.
   - Three queries each had a total of 900, in an archive of 1,000 whose sample had no hits. With `max_results`
     at 100, one page with 80 good answers of 100 then cleared it. Only overstatements outlast pages.
8. **Damaged bytes can load as another catalog.** Of 648 single-bit flips in a small one, 174 loaded, and one
   of those had its unavailable source asked.
9. **A stated size that's too low sticks.** An archive stated as 0 gets one sample of one document. After that
   it's never sampled again, and is asked for one result.
10. **Some marks in romanized names count as letters.** "Quran" doesn't match "Qurʾān", nor "Gorkii" "Gorʹkiĭ",
    and library catalogs often spell names that way.
