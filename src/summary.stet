import ./metrics { Measure }

// A number for each Measure: one second's values, or the sum, mean or difference of such values.
pub data Summary { values: [F64; 4] = [0.0; 4] }

pub Summary is vector

pub inline fn Summary.of(value: fn(Measure) -> F64) -> Summary {
  var values = [0.0; 4]
  for i in 0..4 { values[i] = value(Measure.all[i]) }
  Summary { values }
}

pub inline fn Summary.get(self, measure: Measure) -> F64 { @values[Int(measure)] }
