// A sheet and all that has been learned about it. This is what the page saves.
import json { Json }
import ./evidence { Sample, Severity }
import ./sheet { Carton }
import ./sheet_csv { Reading }
import ./suspects { Cause }

pub type Investigation {
  pub readonly id: Int,
  pub readonly title: Text,
  pub readonly cartons: List<Carton>,
  pub readonly samples: List<Sample> = [],
  pub readonly planted: Cause? = none,  // Only a practice case knows its real cause.
  pub readonly out_of_reach: List<Carton> = [],
  pub severity: Severity = :frequent,
} where not cartons.is_empty()
  // allow(slow-guard): A sheet has at most 2,000 cartons, and about as many samples.
  claim every sample in @samples { @cartons.has(sample.carton) }

pub Investigation is Json

pub fn Investigation.new(
  id: Int,
  title: Str,
  cartons: [Carton],
  samples: [Sample],
  planted: Cause? = none,
) -> Investigation {
  require not cartons.is_empty() and samples.all(sample => cartons.has(sample.carton))
  claim result.cartons == cartons and result.samples == samples and result.out_of_reach.is_empty()

  Investigation { id, title, cartons, samples, planted }
}

// Adds the cartons in these cells after the others, and their results as the latest samples.
pub fn Investigation.add_cartons(edit self, cells: Str) -> Reading {
  claim succeeds == (sheet_csv.read_after(old @cartons, cells) returns _)
  claim if fails { identical(self, old self) }
  claim if succeeds {
    result == sheet_csv.read_after(old @cartons, cells)
      and @cartons == old @cartons + result.cartons
      and @samples == old @samples + result.samples
      and identical(self, Investigation { ..old self, cartons: @cartons, samples: @samples })
  }

  reading = sheet_csv.read_after(@cartons, cells)
  @cartons.extend(reading.cartons)
  @samples.extend(reading.samples)
  reading
}

// Adds a sample after the others.
pub fn Investigation.record(edit self, sample: Sample) {
  require @cartons.has(sample.carton)
  claim @samples == old @samples + [sample]
  claim identical(self, Investigation { ..old self, samples: @samples })

  @insert(@samples.size, sample)
}

pub fn Investigation.insert(edit self, at: Size, sample: Sample) {
  require @cartons.has(sample.carton)

  spec place = min(at, old @samples.size)
  claim @samples == (old @samples)[..place] + [sample] + (old @samples)[place..]
  claim identical(self, Investigation { ..old self, samples: @samples })

  @samples.insert(min(at, @samples.size), sample)
}

// Returns false if that sample is no longer in that place.
pub fn Investigation.remove(edit self, at: Size, sample: Sample) -> Bool {
  claim result == ((old @samples).get(at) == sample)
  claim @samples == if result { (old @samples).without(at) } else { old @samples }
  claim identical(self, Investigation { ..old self, samples: @samples })

  if @samples.get(at) != sample { return false }
  _ = @samples.remove(at)
  true
}

pub fn Investigation.set_reachable(edit self, carton: Carton, is_reachable: Bool) {
  claim every other: Carton {
    @out_of_reach.has(other)
      == if other == carton { not is_reachable } else { (old @out_of_reach).has(other) }
  }

  claim identical(self, Investigation { ..old self, out_of_reach: @out_of_reach })

  @out_of_reach.retain(other => other != carton)
  if not is_reachable { @out_of_reach.push(carton) }
}

// Whether this is the same investigation as `earlier`, and has gained no carton and no sample. A
// sample that has taken the place of another is a gain.
pub fn Investigation.has_no_more_than(self, earlier: Investigation) -> Bool {
  @id == earlier.id and @cartons == earlier.cartons and @samples.all(sample => {
    @samples.count(it => it == sample) <= earlier.samples.count(it => it == sample)
  })
}

pub spec fn Investigation.can_reach(self, carton: Carton) -> Bool {
  @cartons.has(carton) and not @out_of_reach.has(carton)
}
