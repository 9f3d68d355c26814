import ./examples { one_glue_sheet }
import ./findings { Findings, assess, survey }

data Outcome { questions: Int, found_cause: Bool, shipped_bad_carton: Bool }

// Runs a whole interview, with the practice bench answering for `planted`.
fn play(case: Case, seed: Int) -> Outcome {
  var investigation = open(case, seed)
  planted = investigation.planted else panic("a practice case has a cause")
  sheet = survey(investigation.cartons)
  var findings = assess(investigation, sheet), questions = 0
  while findings.next is some(carton) {
    peeled = flex(planted, carton, 5, seed * 1000 + questions).count(it => it)
    investigation.record(Sample { carton, tested: 5, peeled })
    findings = assess(investigation, sheet)
    questions += 1
  }

  Outcome {
    questions,
    found_cause: findings.leader().suspect.includes(planted),
    shipped_bad_carton: investigation.cartons.any(
      it => planted.touches(it) and not findings.held.has(it)
    ),
  }
}

// The bench is noisy, so a few interviews are bound to be misled.
test "interviews find the planted cause and hold its cartons, in about a dozen questions" {
  set_time_limit(120s)
  case = each(Case.all)
  outcomes = List.filled_by(200, seed => play(case, seed))
  expect outcomes.count(it => it.found_cause) >= 198
  expect outcomes.count(it => it.shipped_bad_carton) <= 2
  expect outcomes.sum(it => it.questions) <= 200 * 13
}

test "the complaints that open a case are from cartons that its cause touches" (
  case: Case,
  seed: u32,
) {
  investigation = open(case, seed)
  expect investigation.samples.size == 2
  expect investigation.samples.all(sample => investigation.planted?.touches(sample.carton) == true)
}

test "the first case begins with a carton where the glue and the press came apart" {
  investigation = open(:companions, 0)
  next = assess(investigation, survey(investigation.cartons)).next else panic("it has a question")
  expect (next.glue == "G-212") != (next.press == "2")
}

// Here the bad cartons are a third of the sheet, drawn at random.
test "a cause that's off the sheet is usually reported as that" {
  set_time_limit(120s)
  sheet = survey(cartons())
  var recognized = 0
  for seed in 0..100 {
    var rng = random.new(seed)
    affected = rng.sample(cartons(), 16)
    complaints = affected[..2].map(carton => Sample { carton, tested: 5, peeled: 2 })
    var investigation = Investigation(seed, "Test", cartons(), complaints)
    while assess(investigation, sheet).next is some(carton) {
      investigation.record(Sample {
        carton,
        tested: 5,
        peeled: if affected.has(carton) { 2 } else { 0 },
      })
    }

    cause = assess(investigation, sheet).leader().suspect.cause
    if cause is :unrecorded | :everywhere { recognized += 1 }
  }

  expect recognized >= 90
}

// Here every pair has a 40% chance of peeling, so about one sample in 13 is clean by luck.
test "when every carton is bad, hardly any interview releases one" {
  set_time_limit(120s)
  all = one_glue_sheet()
  sheet = survey(all)
  var releases = 0
  for seed in 0..200 {
    var rng = random.new(seed)
    complaints = rng.sample(all, 2).map(carton => Sample { carton, tested: 5, peeled: 2 })
    var investigation = Investigation(seed, "Test", all, complaints)
    while assess(investigation, sheet).next is some(carton) {
      peeled = List.filled_by(5, _ => rng.chance(0.4)).count(it => it)
      investigation.record(Sample { carton, tested: 5, peeled })
    }

    if assess(investigation, sheet).held != all { releases += 1 }
  }

  expect releases <= 2
}
