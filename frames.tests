fn file_of(records: [List<u8>]) -> List<u8> {
  concat([signature, records.flat_map(record => frame(record))])
}

fn records_in(contents: [u8], confirmed: Size = 0) -> List<List<u8>> {
  var records = List<List<u8>>()
  _ = read(contents, confirmed, record => {
    records.push(copy record)
    true
  })

  records
}

const three: List<List<u8>> = [copy "first".bytes, [], copy "third".bytes]
const whole = file_of(three)
const last_start = file_of(three[..2]).size

test "records read back as they were written" (records: List<List<u8>>) {
  contents = file_of(records)
  expect records_in(contents, contents.size) == records
  expect read(contents, 0, _ => true) == contents.size
}

test "a last record that's cut short, or partly zeros, is dropped" {
  for at in last_start..whole.size {
    expect records_in(whole[..at], last_start) == three[..2]
    expect records_in(whole[..at] + List.filled(whole.size - at, u8(0)), last_start) == three[..2]

    zeros = List.filled(at + 1 - last_start, u8(0))
    expect records_in(concat([whole[..last_start], zeros, whole[at + 1..]])) == three[..2]
  }
}

test "a record that holds a frame isn't taken for two when it's cut short" {
  contents = file_of([frame("inner") + "more".bytes])
  expect records_in(contents[..contents.size - 1]).is_empty()
}

test "any changed byte is damage, unless it's in a last record that wasn't confirmed" {
  for at in 0..whole.size {
    for flip in 1..256 {
      var contents = copy whole
      contents[at] ^= u8(flip)
      expect records_in(contents, whole.size) fails Damaged { .. }
      if at < last_start {
        expect records_in(contents) fails Damaged { .. }
      } else {
        expect records_in(contents) == three[..2]
      }
    }
  }
}

test "a byte that's lost before the last record is damage" {
  for at in 0..last_start {
    expect records_in(whole[..at] + whole[at + 1..]) fails Damaged { .. }
  }
}

test "a file that has lost any of what was confirmed is damaged" {
  for size in 0..whole.size {
    expect records_in(whole[..size], whole.size) fails Damaged { .. }
  }

  expect records_in([]) fails Damaged { at: 0 }
}

test "a whole record that makes no sense is damage, even if it's the last" {
  expect read(whole, 0, record => record != three[2]) fails Damaged { at } and at == last_start
}
