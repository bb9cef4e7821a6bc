// Medians of whole numbers. That of an even count is the mean of the middle two, rounded down.
import ./meaning { is_median }

// Returns the median of each group that's large enough.
pub fn medians<K: Key + Copy>(groups: Map<K, List<Int>>, least_count: Int) -> Map<K, Int> {
  claim every name, numbers in groups { result.has(name) == (numbers.size >= least_count) }
  claim every name, middle in result { groups.has(name) and is_median(middle, groups[name]) }

  var found = Map<K, Int>()
  for name, numbers in groups {
    if numbers.size >= least_count { found[name] = median(numbers) }
  }

  found
}

pub fn median(numbers: [Int]) -> Int {
  claim is_median(result, numbers)

  sorted = numbers.sorted()
  (sorted[(sorted.size - 1) / 2] + sorted[sorted.size / 2]) / 2
}
