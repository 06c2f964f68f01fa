// A slow, plain version of the rules in NOTES.md for judging a sample. It keeps every report, and
// shares no code with src/track_record.stet.

import scout { Bias, Outcome }

// A search's outcome, with what the sample said at the time. `query` tells queries apart.
pub data Report {
  query: Text,
  hits: Int,
  sampled: Int,
  documents: Int,
  max_results: Int,
  outcome: Outcome,
}

pub fn bias(reports: [Report]) -> Bias? {
  var counted = List<Report>()
  for report in reports {
    if not report.defers_to_a_total(counted) { counted.push(report) }
  }

  overstates = recent_errors(counted, report => report.shows_too_high()).size >= 3
  understates = recent_errors(reports, report => report.shows_too_low()).size >= 3
  if overstates and understates { return :both }
  if overstates { return :overstates }
  if understates { :understates } else { none }
}

// Reads back from the latest report, until five different queries have had their say.
fn recent_errors(reports: [Report], verdict: fn(Report) -> Bool?) -> List<Report> {
  var queries = List<Text>(), errors = List<Report>()
  for report in reverse reports {
    if queries.size == 5 { break }
    was_wrong = verdict(report) else continue
    if queries.has(report.query) { continue }
    queries.push(report.query)
    if was_wrong { errors.push(report) }
  }

  errors
}

// A page leaves a total's overstatement as it is, unless it would be none as a total itself.
fn Report.defers_to_a_total(self, earlier: [Report]) -> Bool {
  :page(_, good) = @outcome else return false
  as_total = Report { ..self, outcome: :total(good) }
  as_total.shows_too_high() == true
    and recent_errors(earlier, report => report.shows_too_high())
      .any(error => error.query == @query and error.outcome is :total(_))
}

fn Report.shows_too_high(self) -> Bool? {
  if @is_beyond_luck() { return true }
  (promised, found) = match @outcome {
    :total(total) => (@fewest_answers(), total)
    :page(requested, good) => (min(@fewest_answers(), min(requested, @max_results)), good)
  }

  if promised > 0 { 3 * found < promised } else { none }
}

fn Report.is_beyond_luck(self) -> Bool {
  @hits >= 2 and match @outcome {
    :total(total) => 30 * total < @forecast()
    :page(requested, good) => 30 * good < @forecast() and 3 * good < min(requested, @max_results)
  }
}

fn Report.shows_too_low(self) -> Bool? {
  limit = 3 * @most_answers()
  match @outcome {
    :total(total) => total > limit
    :page(_, good) if good > limit => true
    :page(requested, _) if requested > limit and @max_results > limit => false
    :page(_, _) => none
  }
}

pub fn Report.forecast(self) -> Int { @answers_for(@hits) }

pub fn Report.fewest_answers(self) -> Int { max(@answers_for(@hits - deviations(@hits)), @hits) }

pub fn Report.most_answers(self) -> Int {
  min(@answers_for(@hits + 1 + deviations(@hits + 1)), @documents)
}

fn Report.answers_for(self, hits: Int) -> Int { (hits * @documents).ceil_div(@sampled) }

// Two standard deviations of a count, rounded down.
fn deviations(count: Int) -> Int {
  (2.0 * F64(count).sqrt()).floor().to_int() else panic("a count isn't negative")
}
