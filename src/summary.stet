import ./metrics { Measure }

// A number for each Measure: one second's values, or the sum or mean of such values.
pub data Summary { values: [F64; 4] = [0.0; 4] }

pub Summary is vector

pub inline fn Summary.get(self, measure: Measure) -> F64 { @values[Int(measure)] }
