// Says what a plain pattern's count and report should be, in the spec's own terms. As in
// rules.stet, these definitions are only for the claims.

import ./coincidences { Report }
import ./matcher { Matcher }
import ./rules { Event, is_estimate, is_mean_time }

// Whether this is the greatest number of separate occurrences that the stream has of a pattern.
pub spec fn is_exact_count(count: Int, matcher: Matcher, stream: [Event]) -> Bool {
  count == matcher.counted.size and matcher.pattern().are_the_most(stream, matcher.counted)
}

// Whether a report's count is exact, and its example and typical duration come from occurrences
// that were each counted as soon as they ended, and timed from their latest start.
pub spec fn is_true_plain_report(
  report: Report,
  matcher: Matcher,
  stream: [Event],
  period: Duration,
) -> Bool {
  is_exact_count(report.count, matcher, stream)
    and not report.is_by_source
    and report.recent_source is none
    and report.lines.size == 0
    and report.steps == matcher.steps
    and report.limit == matcher.limit
    and matcher.pattern().are_prompt(stream, matcher.counted)
    and report.recent == matcher.counted.last()
    and is_estimate(report.by_chance, matcher.pattern(), stream, period)
    and matcher.pattern().allows_baseline(stream, report.by_chance)
    and is_mean_time(report.typical_duration, matcher.counted)
    and if report.typical_duration is some(duration) {
      0s <= duration <= report.limit
    } else {
      true
    }
}
