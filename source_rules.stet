// Says what the lines and totals of a pattern by source should be, in the spec's own terms. As in
// rules.stet, these definitions are only for the claims.

import ./coincidences { Line, Report }
import ./rules { Event, Pattern, is_estimate, is_mean_time, last_position, total_time }
import ./split { Split }

// Whether a source has sent one of the pattern's kinds since that was added, or last forgot it.
pub spec fn has_sent(pattern: Pattern, source: Str, stream: [Event]) -> Bool {
  any kind in pattern.steps { pattern.for_line(source).arrivals(stream, kind) > 0 }
}

// Whether a source has a line that has too few events, has gone quiet, and has no start that's in
// time.
pub spec fn is_stale(
  pattern: Pattern,
  source: Str,
  stream: [Event],
  quiet_time: Duration,
  clock: Moment,
) -> Bool {
  opaque
  line = pattern.for_line(source)
  pattern.steps.size > 0
    and (any kind in pattern.steps { line.arrivals(stream, kind) > 0 })
    and line.has_too_few(stream)
    and (every kind in pattern.steps { line.is_quiet(stream, kind, quiet_time, clock) })
    and line.is_quiet(stream, pattern.steps[0], pattern.limit, clock)
}

// Whether this is the sum, over the sources, of the greatest number of separate occurrences.
pub spec fn is_exact_total(count: Int, split: Split, stream: [Event]) -> Bool {
  count == split.matchers.values().sum(matcher => matcher.counted.size) and every source: Text {
    split.pattern().for_source(source).are_the_most(stream, split.counted(source))
  }
}

// Whether a line says of its source's events what a report would of a pattern that took only those.
// Only its baseline leaves out those from before the source was last forgotten.
pub spec fn is_true_line(line: Line, split: Split, stream: [Event], period: Duration) -> Bool {
  opaque
  pattern = split.pattern().for_source(line.source)
  counted = split.counted(line.source)
  line.count == counted.size
    and pattern.are_the_most(stream, counted)
    and pattern.are_prompt(stream, counted)
    and line.recent == counted.last()
    and is_mean_time(line.typical_duration, counted)
    and (if line.typical_duration is some(duration) {
      0s <= duration <= pattern.limit
    } else {
      true
    })
    and is_estimate(line.by_chance, split.pattern().for_line(line.source), stream, period)
    and split.pattern().for_line(line.source).allows_baseline(stream, line.by_chance)
}

// Whether there's one true line for each source that should have one, in the right order.
pub spec fn are_true_lines(lines: [Line], split: Split, stream: [Event], period: Duration) -> Bool {
  (every line in lines { is_true_line(line, split, stream, period) })
    and (every source: Text {
      has_sent(split.pattern(), source, stream) == any line in lines { line.source == source }
    })
    and every j in 0..lines.size {
      every i in 0..j {
        lines[i].count > lines[j].count
          or (lines[i].count == lines[j].count and lines[i].source < lines[j].source)
      }
    }
}

// Whether a report's totals agree with its lines.
pub spec fn are_true_totals(report: Report, split: Split, period: Duration) -> Bool {
  lines = report.lines
  time = lines.sum(line => total_time(split.counted(line.source)))
  report.count == lines.sum(line => line.count)
    and (if report.typical_duration is some(mean) {
      report.count > 0 and mean.micros() == time / report.count and 0s <= mean <= report.limit
    } else {
      report.count == 0
    })
    and is_last_example(report)
    and if period == 0s or (report.limit == 0s and report.steps.size > 1) {
      report.by_chance is none
    } else {
      identical(report.by_chance, some(lines.filter_map(line => line.by_chance).sum()))
    }
}

// Whether a report's example is that of the line whose own ended last, or none if no line has one.
pub spec fn is_last_example(report: Report) -> Bool {
  if report.recent is some(example) {
    (any line in report.lines {
      report.recent_source == line.source and line.recent == example
    })
      and every line in report.lines {
        last_position(line.recent else []) <= last_position(example)
      }
  } else {
    report.recent_source is none and every line in report.lines { line.recent is none }
  }
}

pub spec fn is_true_report(
  report: Report,
  split: Split,
  stream: [Event],
  period: Duration,
) -> Bool {
  report.is_by_source
    and report.steps == split.kinds.steps
    and report.limit == split.limit
    and is_exact_total(report.count, split, stream)
    and are_true_lines(report.lines, split, stream, period)
    and are_true_totals(report, split, period)
}
