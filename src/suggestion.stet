// What `suggest` prints: a file of tolerances for machines that run one release.
import big { Integer }
import ./metrics { Measure, Metric }
import ./record_file { Records }
import ./spread { Spread }
import ./tolerances

const min_machines = 5

// The records of some machines. Each metric has a spread for each Measure.
pub type Fleet { pub readonly records: Records, spreads: [[Spread; 4]; Metric.all.size] }

pub fn Fleet.new() -> Fleet {
  Fleet { records: Records {}, spreads: [[Spread.new(); 4]; Metric.all.size] }
}

pub fn Fleet.add(edit self, machine: Records) {
  @records.add(machine)
  for metric in Metric.all {
    for i, range in machine.tally.totals(metric).ranges { @spreads[Int(metric)][i].add(range) }
  }
}

// It's complete if some metric is reported, and each of their measures has a tolerance.
pub data Suggestion { text: Text, is_complete: Bool }

pub fn Fleet.suggestion(self) -> Suggestion {
  reported = Metric.all.filter(metric => @records.reports(metric))
  var text = "", is_complete = not reported.is_empty()
  for metric in reported {
    for measure in Measure.all {
      spread = @spreads[Int(metric)][Int(measure)]
      if spread.machine_count < min_machines {
        text.add("# {metric.name} {measure.word}: too few machines\n")
        is_complete = false
      } else if tolerances.is_too_large(measure, Integer.from_i128(spread.amount())) {
        text.add("# {metric.name} {measure.word}: machines differ too much\n")
        is_complete = false
      } else {
        text.add("{metric.name} {measure.word} {tolerances.amount_text(spread.amount())}\n")
      }
    }
  }

  Suggestion { text, is_complete }
}
