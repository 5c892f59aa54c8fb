// Averages of figures that were measured. There has to be at least one.
import sorted

pub fn quantile(take values: List<F64>, percent: Int) -> F64 {
  at = values.size * percent / 100
  sorted.select_nth(edit values, at, (a, b) => a < b)
  values[at]
}

pub fn mean(values: [F64]) -> F64 { values.sum() / F64(values.size) }
