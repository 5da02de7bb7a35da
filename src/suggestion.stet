// What `suggest` prints: a file of tolerances for machines that run one release.
import big { Integer }
import ./group { Group }
import ./metrics { Measure, Metric }
import ./spread { Spread }
import ./tally { Tally }
import ./tolerances

const min_machines = 5

// Each metric has a spread for each Measure.
pub type Spreads { by_metric: [[Spread; 4]; Metric.all.size] }

pub fn Spreads.new() -> Spreads { Spreads { by_metric: [[Spread.new(); 4]; Metric.all.size] } }

pub fn Spreads.add(edit self, machine: Tally) {
  for metric in Metric.all {
    for i, range in machine.totals(metric).ranges { @by_metric[Int(metric)][i].add(range) }
  }
}

// It's complete if some metric is reported, and each of their measures has a tolerance.
pub data Suggestion { text: Text, is_complete: Bool }

pub fn Spreads.suggestion(self, machines: Group) -> Suggestion {
  reported = Metric.all.filter(metric => machines.reports(metric))
  var text = "", is_complete = not reported.is_empty()
  for metric in reported {
    for measure in Measure.all {
      spread = @by_metric[Int(metric)][Int(measure)]
      if spread.machine_count < min_machines {
        text.add("# {metric.name} {measure.word}: too few machines\n")
        is_complete = false
      } else if tolerances.is_too_large(measure, Integer.from_i128(spread.amount())) {
        text.add("# {metric.name} {measure.word}: machines differ too much\n")
        is_complete = false
      } else {
        text.add("{metric.name} {measure.word} {tolerances.amount_text(spread.amount())}\n")
      }
    }
  }

  Suggestion { text, is_complete }
}
