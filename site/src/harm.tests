import ./helpers { jackalope }
import ./sample { mail_run }

// The heaviest row runs from 42 to 49 in. An arm here is in thousandths of an inch.
fn landing_at(pounds: Int, arm: Int) -> Weighed {
  weighed = weigh(jackalope(), mail_run(), 0) else panic("the sample is complete")
  Weighed { ..weighed, landing: Mass { weight: pounds * 10, moment: pounds * arm } }
}

fn goes_further(before: Weighed, now: Weighed, gauge: Gauge) -> Bool {
  not is_no_further(:balance(:landing, :above), jackalope(), before, now, gauge)
}

test "above the envelope, a move ends within the heaviest row, or no further past the same limit" {
  (before, now, is_worse) = each(
    (45_000, 49_000, false),
    (45_000, 49_001, true),
    (45_000, 42_000, false),
    (45_000, 41_999, true),
    (49_502, 49_502, false),
    (49_502, 49_503, true),
    (41_000, 41_001, false),
    (41_000, 49_001, true),
    (60_000, 41_999, true),
  )
  expect goes_further(landing_at(3700, before), landing_at(3700, now), :moments) == is_worse
}

test "above the envelope, a way goes by the heaviest row, in hundredths that are rounded up" {
  (before, now, is_worse) = each(
    (45_000, 49_000, false),
    (45_000, 49_001, true),
    (45_000, 41_999, true),
    (49_501, 49_510, false),
    (49_510, 49_511, true),
    (41_509, 41_500, false),
    (41_500, 41_499, true),
    (60_000, 41_999, true),
  )
  expect goes_further(landing_at(3800, before), landing_at(3700, now), :hundredths) == is_worse
}
