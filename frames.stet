// The layout of a journal's file, and how a half-written end is told from damage.
//
// The file is `signature` and then a frame for each record. A frame is the record's size, a
// checksum of that size, a checksum of the record, and the record. The size has its own checksum so
// that a damaged one can't make the rest of the file look like a record that was cut short.

import crc { crc32c }

internal const signature: Str = "verdicthooks queue 1\n"

// `at` is the position in the file of the first thing that's wrong.
internal data Damaged { at: Int }

const checked_size_bytes = 12
const header_bytes = 16

internal fn checked_size(size: Size) -> List<u8> {
  var out = List<u8>()
  out.put_le64(u64(size))
  out.put_le32(crc32c(0, out))
  out
}

// Reads what `checked_size` wrote at this position.
internal fn checked_size_at(contents: [u8], at: Size) -> Size? {
  field = try contents.slice(at, at + 8)
  if contents.le32(at + 8) != crc32c(0, field) { return none }
  Size.of(try field.le64(0))
}

internal fn frame(record: [u8]) -> List<u8> {
  var out = checked_size(record.size)
  out.put_le32(crc32c(0, record))
  out.extend(record)
  out
}

fn record_at(contents: [u8], at: Size) -> [u8]? {
  claim if result is some(record) { at + header_bytes + record.size <= contents.size }

  size = try checked_size_at(contents, at)
  record = try contents.slice(at + header_bytes, at + header_bytes + size)
  if contents.le32(at + checked_size_bytes) == crc32c(0, record) { record } else { none }
}

// Passes each whole record to `replay`, which says whether it made sense, and returns where the
// last one ends. The first `confirmed` bytes are known to have been saved whole.
internal fn read(contents: [u8], confirmed: Size, replay: fn([u8]) -> Bool) -> Size fails Damaged {
  // Nothing that's confirmed is ever dropped.
  claim if succeeds { confirmed <= result <= contents.size }

  if not contents.starts_with(signature) { fail Damaged { at: 0 } }

  var end: Size = signature.size
  while record_at(contents, end) is some(record) {
    decreases contents.size - end

    if not replay(record) { fail Damaged { at: end } }
    end += header_bytes + record.size
  }

  if end < confirmed or is_followed(contents, end) { fail Damaged { at: end } }
  end
}

// Says whether another frame was begun after the broken one at this position. A frame is only begun
// once those before it are saved, so then it wasn't a crash that broke this one.
fn is_followed(contents: [u8], at: Size) -> Bool {
  if checked_size_at(contents, at) is some(size) { return at + header_bytes + size < contents.size }

  for later in at..contents.size {
    if checked_size_at(contents, later) is not none { return true }
  }

  false
}
