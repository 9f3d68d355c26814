import ./evidence { Severity }
import ./examples { glue, one_glue_sheet }
import ./findings { Survey, assess }
import ./spells { ran_with }
import ./interviews { findings_of, investigation_of, noisy_sample, play, steady_sample }

data Outcome { questions: Int, found_cause: Bool, shipped_bad_carton: Bool }

// Runs a whole interview, with the practice bench answering for `planted`.
fn play_case(case: Case, seed: Int) -> Outcome {
  var investigation = open(case, seed), questions = 0
  planted = investigation.planted else panic("a practice case has a cause")
  survey = Survey(investigation.cartons)
  findings = play(edit investigation, survey, carton => {
    peeled = flex(planted, carton, 5, seed * 1000 + questions).count(it => it)
    questions += 1
    Sample { carton, tested: 5, peeled }
  })

  Outcome {
    questions,
    found_cause: findings.leader().suspect.includes(planted),
    shipped_bad_carton: investigation.cartons.any(
      it => planted.touches(it) and not findings.held.has(it)
    ),
  }
}

// The bench is noisy, so a few interviews are bound to be misled.
test "interviews find the planted cause and hold its cartons, in about a dozen questions" {
  set_time_limit(120s)
  case = each(Case.all)
  outcomes = List.filled_by(200, seed => play_case(case, seed))
  expect outcomes.count(it => it.found_cause) >= 198
  expect outcomes.count(it => it.shipped_bad_carton) <= 2
  expect outcomes.sum(it => it.questions) <= 200 * 13
}

test "the complaints that open a case are from cartons that its cause touches" (
  case: Case,
  seed: u32,
) {
  investigation = open(case, seed)
  expect investigation.samples.size == 2
  expect investigation.samples.all(sample => investigation.planted?.touches(sample.carton) == true)
}

test "just one case has dates" {
  case = each(Case.all)
  expect open(case, 0).cartons == if case == :cold_days { dated_cartons() } else { cartons() }
}

test "the first case begins with a carton where the glue and the press came apart" {
  investigation = open(:companions, 0)
  next = findings_of(investigation).next else panic("it has a question")
  expect (next.glue == "G-212") != (next.press == "2")
}

fn complaints_about(cartons: [Carton]) -> List<Sample> {
  cartons.map(carton => Sample { carton, tested: 5, peeled: 2 })
}

data Scattered { is_recognized: Bool, bad_released: Int }

// On a steady bench, 2 pairs of 5 peel in each bad carton and none in any other. On a noisy one,
// each pair peels by chance, at the rates that the page assumes.
type Bench = steady | noisy

// Runs interviews on the example sheet, each with this many bad cartons drawn at random.
fn play_scattered(runs: Size, bad: Size, bench: Bench) -> List<Scattered> {
  survey = Survey(cartons())
  List.filled_by(runs, seed => {
    var rng = random.new(seed)
    affected = rng.sample(survey.cartons, bad)
    var investigation = investigation_of(survey.cartons, complaints_about(affected[..2]))
    findings = play(edit investigation, survey, carton => match bench {
      :steady => steady_sample(carton, affected.has(carton), 2)
      :noisy => noisy_sample(carton, affected.has(carton), 5, 0.4, edit rng)
    })

    Scattered {
      is_recognized: findings.leader().suspect.cause is :off_sheet | :everywhere,
      bad_released: affected.count(carton => not findings.held.has(carton)),
    }
  })
}

// Here the bad cartons are a third of the sheet, drawn at random.
test "a cause that's off the sheet is usually reported as that" {
  set_time_limit(120s)
  expect play_scattered(100, 16, :steady).count(it => it.is_recognized) >= 90
}

// This is README.md's table. It records a weakness and not a target, so change the two together.
test "a scattered fault releases bad cartons as often as the README says" {
  set_time_limit(120s)
  (bad, recognized, releasing, released) = each(
    (4, 89, 98, 135),
    (8, 239, 53, 153),
    (16, 266, 34, 194),
    (24, 224, 76, 649),
    (32, 207, 93, 1239),
    (40, 270, 30, 558),
  )
  runs = play_scattered(300, bad, :noisy)
  expect runs.count(it => it.is_recognized) == recognized
  expect runs.count(it => it.bad_released > 0) == releasing
  expect runs.sum(it => it.bad_released) == released
}

// Here every pair has a 40% chance of peeling, so about one sample in 13 is clean by luck.
test "when every carton is bad, hardly any interview releases one" {
  set_time_limit(120s)
  all = one_glue_sheet()
  survey = Survey(all)
  var releases = 0
  for seed in 0..200 {
    var rng = random.new(seed)
    var investigation = investigation_of(all, complaints_about(rng.sample(all, 2)))
    findings =
      play(edit investigation, survey, carton => noisy_sample(carton, true, 5, 0.4, edit rng))
    if findings.held != all { releases += 1 }
  }

  expect releases <= 2
}

// This is README.md's table too. `covered` counts the runs that `no_affected_carton_ships` is
// about.
test "a fault that's on the sheet releases bad cartons as often as the README says" {
  set_time_limit(120s)
  (faults, rate, severity, covered, releasing) = each(
    (1, 0.4, Severity.frequent, 222, 0),
    (1, 0.2, Severity.frequent, 154, 10),
    (2, 0.4, Severity.frequent, 234, 3),
    (2, 0.2, Severity.occasional, 167, 8),
    (2, 0.2, Severity.frequent, 74, 83),
  )
  survey = Survey(cartons())
  culprits = survey.suspects.map(it => it.cause).filter(cause => {
    if faults == 1 { cause is :single(_) } else { cause is :either(_, _) }
  })

  var counts = (0, 0)
  for seed in 0..300 {
    var rng = random.new(seed)
    culprit = rng.choice(culprits) else panic("the practice sheet has causes of each kind")
    affected = survey.cartons.filter(carton => culprit.touches(carton))
    complaints = complaints_about(rng.sample(affected, 2))
    var investigation = investigation_of(survey.cartons, complaints, severity: severity)
    findings = play(edit investigation, survey, carton => {
      noisy_sample(carton, affected.has(carton), severity.pairs_to_test, rate, edit rng)
    })

    misled = investigation.samples.count(it => culprit.touches(it.carton) == it.is_clean())
    if misled <= 1 { counts.0 += 1 }
    if affected.any(carton => not findings.held.has(carton)) { counts.1 += 1 }
  }

  expect counts == (covered, releasing)
}

// These figures are in README.md. With hardly a clean sample, a wider cause is level with the glue.
test "large samples don't hide a bad glue, and release none of it" {
  set_time_limit(120s)
  (tested, found, alone) =
    each((20, 100, 100), (50, 100, 100), (100, 100, 100), (200, 99, 82), (999, 100, 0))
  (survey, culprit) = (Survey(cartons()), Cause.single(glue("G-212")))
  runs = List.filled_by(100, seed => {
    var rng = random.new(seed)
    samples = survey.cartons.map(carton => {
      noisy_sample(carton, culprit.touches(carton), tested, 0.4, edit rng)
    })

    assess(investigation_of(survey.cartons, samples), survey)
  })

  expect runs.count(it => it.leader().suspect.includes(culprit)) == found
  expect runs.count(it => it.remaining.count(rival => rival.weight == it.leader().weight) == 1)
    == alone
  expect runs.all(it => it.held.count(carton => culprit.touches(carton)) == 12)
}

// The runs that release a bad carton, those of them in which a spell leads, the bad cartons that
// they release, and those of them that are within a day of the leading spell.
data Releases { runs: Int = 0, warned: Int = 0, cartons: Int = 0, beside: Int = 0 }

// Draws two or more cartons in a row, from one condition's or the whole sheet's, but not all of
// them. A partial run begins or ends partway through a day, and any other is a spell.
fn draw_spell(survey: Survey, is_partial: Bool, edit rng: random.Rng) -> List<Carton> {
  conditions = [none] + survey.conditions.map(it => some(it))
  loop {
    condition = conditions[rng.below(conditions.size)]
    own = survey.cartons.filter(carton => ran_with(condition, carton))
    (start, end) = (rng.below(own.size), rng.below(own.size + 1))
    if end < start + 2 or end - start == own.size { continue }
    splits_a_day = [start, end].any(at => 0 < at < own.size and own[at - 1].date == own[at].date)
    if splits_a_day == is_partial { return own[start..end] }
  }
}

fn play_spells(is_partial: Bool, rate: F64, severity: Severity) -> Releases {
  survey = Survey(dated_cartons())
  var releases = Releases {}
  for seed in 0..300 {
    var rng = random.new(seed)
    affected = draw_spell(survey, is_partial, edit rng)
    complaints = complaints_about(rng.sample(affected, 2))
    var investigation = investigation_of(survey.cartons, complaints, severity: severity)
    findings = play(edit investigation, survey, carton => {
      noisy_sample(carton, affected.has(carton), severity.pairs_to_test, rate, edit rng)
    })

    released = affected.filter(carton => not findings.held.has(carton))
    if released.is_empty() { continue }
    releases.runs += 1
    releases.cartons += released.size
    if findings.leader().suspect.cause is :spell(spell) {
      releases.warned += 1
      releases.beside += released.count(it => {
        it.date == spell.from.plus_days(-1) or it.date == spell.to.plus_days(1)
      })
    }
  }

  releases
}

// This is README.md's table of spells, so change the two together.
test "a spell releases bad cartons as often as the README says" {
  set_time_limit(120s)
  (is_partial, rate, severity, releases) = each(
    (false, 0.4, Severity.frequent, Releases {}),
    (false, 0.2, Severity.occasional, Releases { runs: 3, warned: 1, cartons: 15, beside: 0 }),
    (true, 0.4, Severity.frequent, Releases { runs: 30, warned: 21, cartons: 45, beside: 27 }),
    (true, 0.2, Severity.occasional, Releases { runs: 31, warned: 18, cartons: 50, beside: 29 }),
  )
  expect play_spells(is_partial, rate, severity) == releases
}
