// Chooses which archives to search, from small samples of their contents.

pub module

import ./src/query

pub type Query = query.Query
pub type Matching = query.Matching
pub type NoWords = query.NoWords
