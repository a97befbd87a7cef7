// For proofs that treat a list of numbers as a set.

pub spec fn is_distinct(numbers: [Int]) -> Bool { numbers.all_distinct(number => number) }

pub proof fn no_more_than(these: [Int], those: [Int]) {
  require is_distinct(these), every number in these { those.has(number) }
  claim these.size <= those.size

  pigeonhole(these, number => number, those)
}
