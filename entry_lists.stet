// An author's list of entries, which may be in any order and have repeats.

// Returns whether each of the palette's entries is listed.
pub fn marks(entries: [Int], palette_size: Size) -> List<Bool> {
  proved require every entry in entries { 0 <= entry < palette_size }
  claim result.size == palette_size
  claim every entry, is_set in result { is_set == entries.has(entry) }

  var is_listed = List.filled(palette_size, false)
  for entry in entries { is_listed[entry] = true }

  is_listed
}

// Returns the entries that are listed, once each and in order.
pub fn once_each(entries: [Int], palette_size: Size) -> List<Int> {
  proved require every entry in entries { 0 <= entry < palette_size }
  claim every entry: Int { result.has(entry) == entries.has(entry) }
  claim result.size <= palette_size

  is_listed = marks(entries, palette_size)
  var listed = List<Int>()
  for entry in 0..palette_size {
    if is_listed[entry] { listed.push(entry) }
  }

  listed
}
