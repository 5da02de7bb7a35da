// What the agents watch, and what they measure about it each second.
import ./rounding { Code }

// An id is stored in records, so it must never be changed or reused.
pub table Metric | id: u16 {
  pages          | 1
  api            | 2
  login          | 3
  search         | 4
  database       | 5
  cache          | 6
}

pub inline fn Metric.from_id(id: u16) -> Metric? {
  claim every metric: Metric { (result == metric) == (metric.id == id) }

  if 1 <= id <= Metric.all.size { Metric.all[id - 1] } else { none }
}

// These are in the order that a record holds them. `word` names one in a file of tolerances.
pub table Measure | word: Str    | title: Str            | is_fraction: Bool | is_more_better: Bool {
  median_latency  | "median"     | "median latency (ms)" | false             | false
  tail_latency    | "tail"       | "tail latency (ms)"   | false             | false
  error_rate      | "errors"     | "error rate"          | true              | false
  throughput      | "throughput" | "throughput (req/s)"  | false             | true
}

pub inline fn Measure.largest_code(self) -> Code {
  if @is_fraction { rounding.one } else { rounding.overflow }
}

expect rounding.round(1.0) == rounding.one
