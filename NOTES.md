# Notes

## Open questions
- **What is a good answer?** The spec doesn't say. Here it's a document that has all of the query's
  words, or any of them if the caller prefers.
- **Should a misleading sample lower its source's rank?** The spec only asks that it be reported, and
  a penalty could put a larger collection below a smaller one with the same evidence. So it's
  reported, and keeps its effect until the caller replaces it.
- **"Larger" can only mean larger as far as the package knows:** the size that the caller stated, or
  else the estimate.

## Rules that must always hold
1. A plan never costs me more than my budget.
2. A source that I marked unavailable is never asked.
3. With equal sample evidence and cost, a larger collection never ranks below a smaller one.
4. A source that I haven't sampled is marked unknown, and is never treated as empty.
5. An archive is never thought to be smaller than what I've already seen of it.
6. Budget isn't left unspent while a source that the plan is considering could use it.
7. A sample is only called misleading after real searches have contradicted it.
