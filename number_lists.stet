// An author's list of numbers that are below some limit, which may be in any order and have
// repeats. They're entries, below a palette's size, or levels, below 256.

// Returns whether each number below the limit is listed.
pub fn marks(numbers: [Int], limit: Size) -> List<Bool> {
  proved require every number in numbers { 0 <= number < limit }
  claim result.size == limit
  claim every number, is_set in result { is_set == numbers.has(number) }

  var is_listed = List.filled(limit, false)
  for number in numbers { is_listed[number] = true }

  is_listed
}

// Returns the numbers that are listed, once each and in order.
pub fn once_each(numbers: [Int], limit: Size) -> List<Int> {
  proved require every number in numbers { 0 <= number < limit }
  claim every number: Int { result.has(number) == numbers.has(number) }
  claim result.size <= limit

  is_listed = marks(numbers, limit)
  var listed = List<Int>()
  for number in 0..limit {
    if is_listed[number] { listed.push(number) }
  }

  listed
}
