// Leaves out the first records of each metric in a file, which come from its machine's warm-up.
import ./metrics { Metric }

// How far one file's warm-up has got.
pub type WarmUp { to_go: [Size; Metric.all.size], pub readonly left_out_count: Int = 0 }

// `length` is how many records of each metric to leave out.
pub fn WarmUp.new(length: Size) -> WarmUp { WarmUp { to_go: [length; Metric.all.size] } }

// Takes the metric of the file's next record, and returns whether that record is left out.
pub inline fn WarmUp.leaves_out(edit self, metric: Metric) -> Bool {
  if @to_go[Int(metric)] == 0 { return false }
  @to_go[Int(metric)] -= 1
  @left_out_count += 1
  true
}
