// Chooses which archives to search, from small samples of their contents.

pub module

import ./src/query
import ./src/sample
import ./src/sizing

pub type Query = query.Query
pub type Matching = query.Matching
pub type NoWords = query.NoWords
pub type Count = sizing.Count
pub type ArchiveSize = sizing.ArchiveSize
pub type Document = sample.Document
