// Chooses which archives to search, from small samples of their contents.

pub module

import ./src/query
import ./src/ranking
import ./src/requests
import ./src/sample
import ./src/sizing
import ./src/terms

pub type Query = query.Query
pub type Matching = query.Matching
pub type NoWords = query.NoWords
pub type Count = sizing.Count
pub type ArchiveSize = sizing.ArchiveSize
pub type Document = sample.Document
pub type PositiveCount = terms.PositiveCount
pub type Terms = terms.Terms
pub type Estimate = ranking.Estimate
pub type Forecast = ranking.Forecast
pub type Prospect = ranking.Prospect
pub type Request = requests.Request
