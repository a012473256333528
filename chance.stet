// Estimates the count that a pattern would have if each kind of event came at random, at its own
// steady rate.
//
// Counting starts afresh after each occurrence, so the count is about the period divided by the
// mean wait for one. Until the time limit has passed, no match can run out of time, and the wait is
// just one step's after another. From then on, occurrences are taken to keep coming at the rate
// that they had reached. Over a long period, that's exact for very short and very long limits, and
// close in between. It leans high for a pattern that repeats a kind, whose occurrences come in
// clumps that count once. With few events of that kind and a long limit, it leans low.

// More slices make the estimate finer and slower.
const slices_per_step = 50

// Once the chance of still waiting is this small, the rest of the wait adds nothing.
const negligible = 1e-12

// There's no estimate if the events would have to share one instant, as the odds of that depend
// only on the clock's tick.
pub fn has_estimate(step_count: Int, period: Duration, limit: Duration) -> Bool {
  period != 0s and (limit != 0s or step_count <= 1)
}

// `events` has the number of the period's events that are left for each step, as Kinds gives it.
pub fn expected_count(events: [Int], period: Duration, limit: Duration) -> F64? {
  require not events.is_empty(), period >= 0s, limit >= 0s
  claim (result is none) == (period == 0s or (limit == 0s and events.size > 1))
  claim if result is some(count) and events.has(0) { count == 0.0 }

  if not has_estimate(events.size, period, limit) { return none }
  if events.has(0) { return 0.0 }

  // With the period as the unit of time, a step's rate is its number of events.
  window = min(limit, period).float_seconds() / period.float_seconds()
  rates = events.map(count => F64(count))

  // Slicing time puts an estimate out by a factor that grows with the number of steps. Twice the
  // slices give about the square root of that factor, so comparing the two estimates cancels it.
  // This is Richardson extrapolation.
  coarse = 1.0 / mean_wait(rates, window, slices_per_step * rates.size)
  fine = 1.0 / mean_wait(rates, window, 2 * slices_per_step * rates.size)
  if coarse == 0.0 { 0.0 } else { fine * (fine / coarse) }
}

// Gives `expected_count` for one pattern and period. That takes time with the square of the number
// of steps, so it's worked out just once for the same numbers of events.
pub type Estimates {
  pub readonly step_count: Int,
  pub readonly period: Duration,
  pub readonly limit: Duration,
  // The estimate if some step has no event left, whatever the others have.
  pub readonly with_too_few: F64?,
  known: Map<List<Int>, F64?>,
}
  claim @step_count >= 1 and @period >= 0s and @limit >= 0s
  claim every events: List<Int> {
    if events.size == @step_count and events.has(0) {
      identical(@with_too_few, expected_count(events, @period, @limit))
    }
  }
  claim every events, count in @known {
    not events.is_empty() and identical(count, expected_count(events, @period, @limit))
  }

pub fn Estimates.new(step_count: Size, period: Duration, limit: Duration) -> Estimates {
  require step_count >= 1, period >= 0s, limit >= 0s

  with_too_few = expected_count(List.filled(step_count, 0), period, limit)
  Estimates { step_count, period, limit, with_too_few, known: Map() }
}

pub fn Estimates.get(edit self, events: [Int]) -> F64? {
  require not events.is_empty()
  claim identical(result, expected_count(events, @period, @limit))

  @known.get_or_insert_by(events, () => expected_count(events, @period, @limit))
}

// No occurrence can outlast the period, so more time than that doesn't make one any likelier.
pub proof fn limit_counts_up_to_the_period(events: [Int], period: Duration, limit: Duration) {
  require not events.is_empty(), 0s <= period <= limit
  claim identical(expected_count(events, period, limit), expected_count(events, period, period))
}

// The result is infinite if an occurrence is too unlikely for a float to tell.
fn mean_wait(rates: [F64], window: F64, slices: Int) -> F64 {
  require not rates.is_empty()

  slice = window / F64(slices)

  // waiting[i] is the chance that step i is the next one needed.
  var waiting = List.filled(rates.size, 0.0), unfinished = 1.0, wait = 0.0
  waiting[0] = 1.0
  for _ in 0..slices {
    pass_time(edit waiting, rates, slice)
    unfinished = waiting.sum()
    wait += unfinished * slice
    if unfinished < negligible { return wait }
  }

  last = rates.size - 1
  finishing_rate = rates[last] * waiting[last] / unfinished
  wait + unfinished / finishing_rate
}

// This is a backward Euler step, which stays stable however much the rates differ.
fn pass_time(edit waiting: [F64], rates: [F64], slice: F64) {
  require waiting.size == rates.size

  var arriving = 0.0
  for step, rate in rates {
    // Dividing here is much faster than below, where it would have to wait for the step before.
    staying = 1.0 / (1.0 + rate * slice)
    here = waiting[step] + arriving
    waiting[step] = here * staying
    arriving = here * (rate * slice * staying)
  }
}
