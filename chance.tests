import random
import ./kinds { Kinds }
import ./matcher { Matcher, Sighting }
import ./tests/helpers { is_within }

test "one step is expected as often as its kind came" {
  expect is_within(0.001, expected_count([42], 1h, each(0s, 1m, 9h)), 42.0)
}

test "a kind that never came makes the pattern impossible" {
  expect expected_count([9, 0, 9], 1h, 1m) == 0.0
}

test "there's no estimate for a single instant" {
  expect expected_count([9, 9], 0s, 1m) is none and expected_count([9, 9], 1h, 0s) is none
}

test "too few events have one estimate, whichever step has none" {
  (period, limit) = (each(0s, 1h), each(0s, 1m))
  events: List<Int> = each([0], [0, 9], [9, 0, 9])
  expect Estimates(events.size, period, limit).with_too_few == expected_count(events, period, limit)
}

test "a short limit gives the product of the rates" {
  expect is_within(1.0, expected_count([10, 20, 30], 1000s, 10ms), 6000.0 * 1e-5 * 1e-5 / 2.0)
}

test "with a long limit, each occurrence takes the sum of its steps' waits" {
  expect is_within(0.001, expected_count([200, 300, 600], 1h, 1h), 100.0)
}

type Events = Int where 1 <= it <= 1000
type StepCount = Int where 1 <= it <= 40

test "a short limit gives the product of the rates, for any steps" (
  step_count: StepCount,
  first: Events,
  rest: List<Events>,
) {
  drawn = [Int(first)] + rest.map(count => Int(count))
  events = List.filled_by(step_count, step => drawn[step % drawn.size])

  // Each later step has a millionth of the period to come in, and only one order of them will do.
  var truth = F64(first)
  for step in 1..step_count { truth *= F64(events[step]) * 1e-6 / F64(step) }
  expect is_within(1.0, expected_count(events, 1_000_000s, 1s), truth)
}

test "a rare pattern is expected as often as its steps come in time, however long it is" {
  step_count = each(2, 10, 30, 100, 300, 1000)

  // Each kind comes once a second, so the number of steps that follow a start within the limit has
  // a Poisson distribution. Its terms are added as logarithms, to stay within a float's range.
  limit = step_count * 250ms
  mean = limit.float_seconds()
  var log_chance = -mean
  for step in 1..step_count { log_chance += (mean / F64(step)).ln() }

  estimate = expected_count(List.filled(step_count, 1_000_000), 1_000_000s, limit)
  expect is_within(5.0, estimate, 1e6 * log_chance.exp())
}

test "a long limit gives the sum of the waits, for any steps" (
  step_count: StepCount,
  first: Events,
  rest: List<Events>,
) {
  // With this many events, every step is taken long before the limit.
  drawn = [first * 1000] + rest.map(count => count * 1000)
  events = List.filled_by(step_count, step => drawn[step % drawn.size])
  truth = 1.0 / events.sum(count => 1.0 / F64(count))
  expect is_within(0.001, expected_count(events, 1h, 1h), truth)
}

test "a limit that's longer than the period counts as the period" {
  // With one event of each kind, the chance of still waiting at time t is (1 + t) / e^t. That adds
  // up to 2 - 3/e over the period, and the 2/e that's left then finishes at a rate of 1/2. With no
  // limit at all, the wait would be just 2.
  wait = 2.0 + (-1.0).exp()
  expect is_within(0.5, expected_count([1, 1], 1h, each(1h, 2h, 1000h)), 1.0 / wait)
}

test "two kinds are close to their exact formula" {
  a = each(100, 1000, 1_000_000)
  b = each(100, 1000, 1_000_000)
  limit = each(1ms, 100ms, 1s, 3s, 10s, 100s)

  // A b ends an occurrence if the last a or b before it was an a, and came within the limit.
  both = F64(a + b)
  exact = F64(a * b) / both * -(-both * limit.float_seconds() / 1000.0).expm1()
  expect is_within(5.0, expected_count([a, b], 1000s, limit), exact)
}

// The estimate divided by the real count, in a random stream. Each letter of the word is a step.
fn estimate_over_count(word: Str, limit: Duration) -> F64 {
  steps = word.char_list().map(kind => "{kind}")
  var matcher = Matcher(steps, limit, proof_only(0), proof_only(none))
  var rng = random.new(7), now = Moment.epoch(), seen = Map<Text, Int>()

  // Events come once a second on average. Of every ten, six are a, three are b and one is c.
  for position in 0..100_000 {
    now += Duration.from_float_seconds(-(1.0 - rng.float()).ln()) else panic("it's finite")
    kind = match rng.below(10) {
      0..=5 => "a"
      6..=8 => "b"
      else => "c"
    }

    seen.increment(kind)
    matcher.see(kind, Sighting { position, time: now })
  }

  events = Kinds(steps).events_left(steps.map(kind => seen[kind]))
  estimate = expected_count(events, now - Moment.epoch(), limit)
  (estimate else panic("time has passed")) / F64(matcher.count)
}

test "the estimate is close to what random streams give" {
  expect 0.95 <= estimate_over_count(each("abc", "cba", "acb"), each(5s, 15s, 60s)) <= 1.05
}

test "the estimate leans high if a kind is repeated" {
  expect 0.95 <= estimate_over_count(each("aa", "aba", "bbb", "abcab"), each(5s, 15s, 60s)) <= 1.2
}

test "the estimate leans higher for eight in a row, by up to about half" {
  expect 0.95 <= estimate_over_count("aaaaaaaa", each(5s, 8s, 15s)) <= 1.55
}

test "the estimate is about double for twenty in a row, at worst" {
  expect 1.7 <= estimate_over_count("a".repeat(20), 20s) <= 2.3
}

// The estimate divided by the true mean count, when a pattern of one kind has just one event for
// each step. The limit is this share of the period.
fn estimate_over_truth(step_count: Int, share: F64) -> F64 {
  steps = List.filled_by(step_count, _ => copy "a")
  events = Kinds(steps).events_left(List.filled(step_count, step_count))
  limit = Duration.from_float_seconds(1000.0 * share) else panic("it's finite")

  // This is the chance that so many random times lie within the limit of each other.
  n = F64(step_count)
  truth = n * share.pow(n - 1.0) - (n - 1.0) * share.pow(n)
  (expected_count(events, 1000s, limit) else panic("time has passed")) / truth
}

test "with just enough events of a repeated kind, a short limit's estimate is a little low" {
  (step_count, shortfall) = each((2, 0.01), (3, 0.01), (8, 0.04), (20, 0.09))
  expect estimate_over_truth(step_count, 0.01).is_near(1.0 - shortfall, 0.005)
}

test "with just enough events of a repeated kind, a long limit's estimate is too low" {
  (step_count, share, factor) = each(
    (2, 0.1, 1.1),
    (3, 0.1, 1.15),
    (8, 0.1, 1.4),
    (20, 0.1, 2.6),
    (2, 1.0, 1.6),
    (3, 1.0, 2.2),
    (8, 1.0, 9.0),
    (20, 1.0, 830.0),
  )
  expect is_within(3.0, 1.0 / estimate_over_truth(step_count, share), factor)
}

test "with one event of each of twenty kinds, a long limit's estimate is seven times too high" {
  // Just one of the 20! orders is an occurrence.
  expect is_within(10.0, expected_count(List.filled(20, 1), 1h, 1h), 7.0 / 2.4329e18)
}

test "an estimate is never negative, or more than the rarest step allows" (
  first: Size,
  rest: List<Size>,
  period: Duration,
  limit: Duration,
) {
  events = [Int(first)] + rest.map(count => Int(count))
  estimate = expected_count(events, period.abs(), limit.abs()) else return
  expect events.all(count => 0.0 <= estimate <= F64(count) * 1.000001)
}
