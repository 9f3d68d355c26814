// How much a sample says for or against a cause.
//
// Evidence is counted in whole points, and ten points double a cause's odds. Points are logarithms
// of likelihood ratios, so adding them up is Bayes' rule, apart from the limits below.
import ./sheet { Carton }
import ./suspects { Cause }

pub const points_to_double = 10

// A carton can be mislabeled, and its pairs aren't independent, so no sample counts for more than
// these. A failed one that's weighed counts for something, however few of its pairs peeled.
const most_doubt = 45
const most_support = 70
const least_support = 10

// Something off the sheet is taken to affect one carton in three, so it expects each failure less
// than a cause that names the carton does, and a clean sample hardly surprises it.
const off_sheet_discount = 16
const off_sheet_most_doubt = 5

// The share of pairs that peel in an affected carton, against 1.5% in any other. The last two
// columns are the points that follow for each peeled pair and each sound one.
pub table Severity | percent: Int | pairs_to_test: PairCount | per_peeled: Int | per_sound: Int {
  occasional       | 20           | 10                       | 37              | 3
  frequent         | 40           | 5                        | 47              | 7
  severe           | 70           | 3                        | 55              | 17
}

pub const max_pairs = 999

pub type PairCount = Int where 1 <= it <= max_pairs

// Peeled pairs with no number tested are a return.
pub data Sample { carton: Carton, tested: PairCount?, peeled: Int }
  where if tested is some(pairs) { 0 <= peeled <= pairs } else { 1 <= peeled <= max_pairs }

pub fn Sample.is_clean(self) -> Bool { @peeled == 0 }
pub fn Sample.is_return(self) -> Bool { @tested is none }
pub fn Sample.is_trace(self) -> Bool { @tested is some(tested) and 0 < @peeled <= tested / 20 }

// A sample that counts for or against a cause, which is all that a score is worked out from. It's
// never a trace, which a sound carton can give, nor a return, which doesn't say how many pairs were
// sound. Their cartons have still failed.
pub data WeighedSample { carton: Carton, tested: PairCount, peeled: Int }
  where peeled == 0 or tested / 20 < peeled <= tested

pub fn WeighedSample.is_clean(self) -> Bool { @peeled == 0 }
fn WeighedSample.sound(self) -> Int { @tested - @peeled }

// Returns none for a trace or a return.
pub fn Sample.weighed(self) -> WeighedSample? {
  tested = try @tested
  if @is_trace() { none } else { WeighedSample { carton: @carton, tested, peeled: @peeled } }
}

// The samples that count, as README.md words it, for the claims to hold `weighed` to.
pub spec fn counted(samples: [Sample]) -> [WeighedSample] {
  samples.filter_map(it => match it.tested {
    some(tested) if it.peeled == 0 or it.peeled * 20 > tested =>
      some(WeighedSample { carton: it.carton, tested, peeled: it.peeled })
    else => none
  })
}

pub fn weighed_only(samples: [Sample]) -> List<WeighedSample> {
  claim result == counted(samples)

  samples.filter_map(sample => sample.weighed())
}

// `peeled` is out of `tested`, and the pairs that were returned are in neither.
pub data PairTotals { tested: Int, peeled: Int, returned: Int }

pub fn pair_totals(samples: [Sample]) -> PairTotals {
  claim result.tested == samples.sum(it => Int(it.tested else 0))
  claim result.returned == samples.sum(it => if it.tested is none { it.peeled } else { 0 })
  claim result.peeled + result.returned == samples.sum(it => it.peeled)

  var totals = PairTotals { tested: 0, peeled: 0, returned: 0 }
  for sample in samples {
    if sample.tested is some(tested) {
      totals.tested += tested
      totals.peeled += sample.peeled
    } else {
      totals.returned += sample.peeled
    }
  }

  totals
}

// Simpler causes start ahead: a single one is 8 times as likely as a meeting of two conditions, and
// 16 times as likely as two separate faults or a spell. `off_sheet` stands for every other cause
// at once, and with less of a start it would too often lose to a pair that fits by chance.
pub table head_start(cause: Cause) -> Int {
  :single(_)      => 0
  :everywhere     => 0
  :off_sheet      => 10
  :together(_, _) => -30
  :either(_, _)   => -40
  :spell(_)       => -40
}

// The points that a cause gains from a failed sample.
pub fn support_from(sample: WeighedSample, cause: Cause, severity: Severity) -> Int {
  claim result >= 0
  claim (result > 0) == (sample.peeled > 0 and cause.touches(sample.carton))

  // It multiplies the odds by at most 128, and at least doubles them for a cause on the sheet.
  claim result <= 70 and if result > 0 and cause is not :off_sheet { result >= 10 }

  if sample.is_clean() or not cause.touches(sample.carton) { return 0 }
  raw = sample.peeled * severity.per_peeled - sample.sound() * severity.per_sound
  points = raw.clamp(least_support, most_support)
  if cause is :off_sheet { max(1, points - off_sheet_discount) } else { points }
}

// The points that a cause loses to a clean sample.
pub fn doubt_from(sample: WeighedSample, cause: Cause, severity: Severity) -> Int {
  claim result >= 0
  claim (result > 0) == (sample.peeled == 0 and cause.touches(sample.carton))

  // It divides the odds by at most 23.
  claim result <= 45

  if not sample.is_clean() or not cause.touches(sample.carton) { return 0 }
  most = if cause is :off_sheet { off_sheet_most_doubt } else { most_doubt }
  min(sample.sound() * severity.per_sound, most)
}

// What all the weighed samples say about one cause.
pub data Tally {
  score: Int,
  doubt: Int,            // What the clean samples took off the score.
  clean_samples: Int,    // These came from cartons that it touches.
  missed_failures: Int,  // These came from cartons that it doesn't.
}

pub fn tally(cause: Cause, samples: [WeighedSample], severity: Severity) -> Tally {
  support = samples.sum(sample => support_from(sample, cause, severity))
  doubt = samples.sum(sample => doubt_from(sample, cause, severity))
  Tally {
    score: head_start(cause) + support - doubt,
    doubt,
    clean_samples: samples.count(it => it.is_clean() and cause.touches(it.carton)),
    missed_failures: samples.count(it => not it.is_clean() and not cause.touches(it.carton)),
  }
}

// A cause gains on a fault in every carton only by the clean samples that it doesn't touch.
pub proof fn lead_over_every_carton(cause: Cause, samples: [WeighedSample], severity: Severity) {
  require cause is not :off_sheet

  spec spared = samples.count(sample => sample.peeled == 0 and not cause.touches(sample.carton))
  claim tally(cause, samples, severity).score
    <= tally(:everywhere, samples, severity).score + spared * most_doubt

  if samples.size > 0 { lead_over_every_carton(cause, samples[1..], severity) }
}

// A fault in every carton is weighed just as a condition that every carton had.
pub proof fn weighed_as_every_carton(cause: Cause, samples: [WeighedSample], severity: Severity) {
  require cause is :everywhere | :single(_)
  require every sample in samples { cause.touches(sample.carton) }
  claim tally(cause, samples, severity) == tally(:everywhere, samples, severity)

  if samples.size > 0 { weighed_as_every_carton(cause, samples[1..], severity) }
}

// A weighed sample lowers the score of each cause that touches its carton if it's clean, and raises
// it if it has failed. It changes no other cause's.
pub proof fn sample_moves_score(
  cause: Cause,
  earlier: [WeighedSample],
  sample: WeighedSample,
  later: [WeighedSample],
  severity: Severity,
) {
  require later == earlier + [sample]

  spec change = tally(cause, later, severity).score - tally(cause, earlier, severity).score
  claim (change < 0) == (cause.touches(sample.carton) and sample.peeled == 0)
  claim (change > 0) == (cause.touches(sample.carton) and sample.peeled > 0)
}
