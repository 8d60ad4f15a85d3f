fn file_of(salt: Salt, payloads: [List<u8>]) -> List<u8> {
  var file = file_header(salt)
  for payload in payloads { file.append(frame(salt, file.size, payload)) }
  file
}

// Accepts any payload but `refused`, and takes just `later` for a later one.
data Collector { payloads: List<List<u8>> = [], refused: Text? = none, later: Text? = none }

Collector is Reader {
  fn take_in(edit self, payload: [u8]) -> Bool {
    @payloads.push(copy payload)
    not (@refused is some(refused) and payload == refused.bytes)
  }

  fn is_later(self, payload: [u8]) -> Bool { @later is some(later) and payload == later.bytes }
}

fn extent_of(file: [u8], take reader: Collector = Collector {}) -> Extent {
  read(file, edit reader)
}

fn payloads_in(file: [u8]) -> List<List<u8>> {
  var reader = Collector {}
  _ = read(file, edit reader)
  reader.payloads
}

const words: List<List<u8>> = [copy "one".bytes, copy "two".bytes, copy "six".bytes]
const last_frame = 58
const whole_size = 77

test "frames read back as they were written" (salt: u64, payloads: List<List<u8>>) {
  file = file_of(salt, payloads)
  expect payloads_in(file) == payloads
  expect extent_of(file) == Extent { salt, end: file.size }
}

test "a last frame that's cut short or zeroed is left out" {
  var file = file_of(7, words)
  file.truncate(each(last_frame..whole_size))
  file.grow_to(each(0, whole_size), 0)
  expect payloads_in(file) == words[..2]
  expect extent_of(file).end == last_frame
}

test "a changed byte anywhere before the last frame is reported as damage" {
  var file = file_of(7, words)
  file[each(0..last_frame)] ^= each(u8(1), 0x80)
  expect payloads_in(file) fails Damaged { .. }
}

test "a damaged payload is reported even if the frame after it is torn" {
  var file = file_of(7, words)
  file[last_frame - 1] ^= 1
  expect payloads_in(file[..whole_size - 1]) fails Damaged { offset: 39 }
}

test "frames from another file, or another offset, aren't taken for new ones" {
  current = file_of(7, words[..1])
  expect payloads_in(current + file_of(8, words)[current.size..]) == words[..1]
  expect payloads_in(current + current[file_header_size..]) == words[..1]
}

expect extent_of(file_of(7, words), Collector { refused: "two" }) fails Damaged { offset: 39 }

// At any offset, one salt in 2^32 makes the bytes that are there pass as a frame's header.
test "a last frame that's cut short is left out, even if part of it passes as a header" {
  salt: Salt = 2586789344
  file = file_of(salt, [copy "s1 ann 61 bob 64, s2 ann 58 bob 70, s3 ann 12 bob 15".bytes])
  expect header_at(file, salt, 40) is not none
  expect extent_of(file[..60]).end == file_header_size
}

test "a last frame that's zeroed is left out, even if some of the zeros pass as a frame" {
  salt: Salt = 425774761
  var file = file_header(salt)
  file.grow_to(60, 0)
  expect payload_at(file, salt, 40) is not none
  expect extent_of(file).end == file_header_size
}

type Filler = List<u8> where it.size <= 40

test "a crash in a frame is never taken for damage, whatever looks like a header in it" (
  salt: u64,
  before: Filler,
  after: Filler,
) {
  whole = file_of(salt, words)
  offset = whole.size + frame_header_size + before.size
  lookalike = frame(salt, offset, after.map(byte => ~byte))[..frame_header_size]
  torn = frame(salt, whole.size, concat([before, lookalike, after]))
  for kept in 0..torn.size { expect payloads_in(whole + torn[..kept]) == words }

  // A power cut can lose a frame's start and keep the rest.
  for lost in frame_header_size..=torn.size {
    expect payloads_in(concat([whole, List.filled(lost, u8(0)), torn[lost..]])) == words
  }
}

test "a header gives away the offset that it was written for" (
  salt: u64,
  from: u32,
  distance: u32,
) {
  start = each(0, 5 << 32) + Int(from)
  offset = start + Int(distance)
  framed = frame(salt, offset, "one")
  header = unchecked_header_at(framed, 0) else panic("a frame begins with a header")
  found = offset_of(header, salt, from: start)

  // It's just as right at one offset in each earlier 4 GiB.
  expect found == offset or (start <= found and found >> 32 < offset >> 32)
  expect frame(salt, found, "one") == framed
}

test "a moved frame counts if it's whole, and belongs less than 1 MiB past the file's end" {
  start = file_of(7, words)
  (torn, reader) = (Extent { salt: 7, end: whole_size }, Collector { later: "ten" })
  limit = whole_size + 19 + 1_048_576
  expect extent_of(start + frame(7, limit, "ten"), reader) == torn

  var file = start + frame(7, limit - 1, "ten")
  expect extent_of(file, reader) fails Damaged { offset: whole_size }
  expect extent_of(file, Collector { later: none }) == torn
  file[file.size - 1] ^= 1
  expect extent_of(file, reader) == torn
}
