// The layout of the store's file, which lets a reader tell whole records from a torn end.
//
//     file   = magic (8 bytes), salt (8), CRC-32C of those (4), frames
//     frame  = payload's size (8), payload's CRC-32C (4), header's CRC-32C (4), payload
//
// Numbers are little-endian. A header's checksum also covers the file's salt and the frame's
// offset, because a power cut can expose old blocks that hold frames from some other place.
import crc

const magic = "marks 1\n"
pub const file_header_size = 20

// Where each checksum is in a frame's header, which begins with the payload's size.
const payload_checksum_at = 8
const header_checksum_at = payload_checksum_at + 4
const frame_header_size = header_checksum_at + 4

const crc32c_polynomial: u32 = 0x82f6_3b78

// A disk's blocks are a multiple of this size.
const sector_size = 512

// Chosen at random for each new file.
pub type Salt = u64

// The file has a fault at this offset that no crash could have caused.
pub data Damaged { offset: Int }

pub fn file_header(salt: Salt) -> List<u8> {
  var header = concat([magic, salt.le_bytes()])
  header.put_le32(crc.crc32c(0, header))
  header
}

pub fn frame(salt: Salt, offset: Size, payload: [u8]) -> List<u8> {
  var framed = List<u8>()
  framed.put_le64(u64(payload.size))
  framed.put_le32(crc.crc32c(0, payload))
  framed.put_le32(header_checksum(salt, offset, framed))
  framed.extend(payload)
  framed
}

fn header_checksum(salt: Salt, offset: Size, fields: [u8]) -> u32 {
  crc.crc32c(crc.crc32c(crc.crc32c(0, salt.le_bytes()), u64(offset).le_bytes()), fields)
}

// `fields` is the header's bytes up to its own checksum.
data FrameHeader { payload_size: u64, payload_checksum: u32, checksum: u32, fields: [u8] }

// Takes the bytes at this offset for a header, without checking that they are one.
inline fn unchecked_header_at(file: [u8], offset: Size) -> FrameHeader? {
  header = try file.slice(offset, offset + frame_header_size)
  FrameHeader {
    payload_size: try header.le64(0),
    payload_checksum: try header.le32(payload_checksum_at),
    checksum: try header.le32(header_checksum_at),
    fields: header[..header_checksum_at],
  }
}

fn header_at(file: [u8], salt: Salt, offset: Size) -> FrameHeader? {
  header = try unchecked_header_at(file, offset)
  if header.checksum == header_checksum(salt, offset, header.fields) { header } else { none }
}

fn payload_at(file: [u8], salt: Salt, offset: Size) -> [u8]? {
  header = try header_at(file, salt, offset)
  rest = file[offset + frame_header_size..]
  payload = try rest.slice(0, try Size.of(header.payload_size))
  if crc.crc32c(0, payload) == header.payload_checksum { payload } else { none }
}

// Takes the bytes at this offset for a header and its payload, if that fits and isn't empty. A
// search asks this first, since it works out no checksum.
inline fn unchecked_frame_at(file: [u8], offset: Size) -> (FrameHeader, [u8])? {
  header = try unchecked_header_at(file, offset)
  rest = file[offset + frame_header_size..]
  if header.payload_size == 0 or header.payload_size > u64(rest.size) { return none }
  (header, rest[..Int(header.payload_size)])
}

// A frame reads back as its payload, whatever comes before or after it.
pub proof fn frame_reads_back(file: [u8], salt: Salt, offset: Size, payload: [u8]) {
  claim if frame(salt, offset, payload) returns framed and appears_at(file, framed, offset) {
    framed.size == frame_header_size + payload.size
      and payload_at(file, salt, offset) is some(found)
      and found == payload
  }
}

// `end` is where the last whole frame ends.
pub data Extent { salt: Salt, end: Size }

// Whoever makes sense of a file's payloads.
pub trait Reader {
  // Gets the next whole frame's payload. Returns false if that can't come next.
  take_in(edit self, payload: [u8]) -> Bool

  // Whether the payload belongs somewhere after all that have been taken in.
  is_later(self, payload: [u8]) -> Bool
}

// Gives the reader each whole frame's payload. Whatever follows them is a torn end, which may be
// cut off, or else this fails.
pub fn read(file: [u8], edit reader: any Reader) -> Extent {
  // What lies past the end gets cut off, so it has no whole frame that holds anything, unless that
  // is just part of the torn frame's payload.
  claim if succeeds {
    payload_at(file, result.salt, result.end) is none and every offset in result.end..file.size {
      if payload_at(file, result.salt, offset) is some(payload) and not payload.is_empty() {
        header_at(file, result.salt, result.end) is some(torn)
          and offset < result.end + frame_header_size + torn.payload_size
      }
    }
  }

  // Past its header, a file is only refused at a whole frame, or at an end with another after it.
  claim if fails Damaged(damage) and file.le64(magic.size) is some(its_salt) {
    not file.starts_with(file_header(its_salt))
      or (Size.of(damage.offset) is some(offset)
        and (payload_at(file, its_salt, offset) is not none
          or has_frame_in_place(file, its_salt, offset)
          or (has_moved_frame returned true and not ends_in_frame(file, its_salt, offset))))
  }

  salt = file.le64(magic.size) else fail Damaged { offset: 0 }
  if not file.starts_with(file_header(salt)) { fail Damaged { offset: 0 } }
  var end: Size = file_header_size
  while payload_at(file, salt, end) is some(payload) {
    if not reader.take_in(payload) { fail Damaged { offset: end } }
    end += frame_header_size + payload.size
  }

  // Each frame is synced before the next is written, so a crash can only tear the last one. If
  // there's another after it, cutting the file here would throw confirmed commits away.
  if has_frame_in_place(file, salt, end) or has_moved_frame(file, salt, end, reader) {
    fail Damaged { offset: end }
  }

  Extent { salt, end }
}

// Whether the broken frame at `end` has another after it, at the offset that it was written for.
//
// Among the millions of offsets in a large frame, one may well pass as a header by chance. So a
// header only counts if it's known to lie outside the torn frame.
fn has_frame_in_place(file: [u8], salt: Salt, end: Size) -> Bool {
  if ends_in_frame(file, salt, end) { return false }
  if header_at(file, salt, end) is some(torn) {
    for later in end + frame_header_size + Int(torn.payload_size)..file.size {
      if header_at(file, salt, later) is not none { return true }
    }
  } else {
    // An empty frame doesn't count. Its payload's checksum is 0, so a run of zeros would need only
    // the header's to match.
    for later in end + 1..file.size {
      if unchecked_frame_at(file, later) is none { continue }
      if payload_at(file, salt, later) is not none { return true }
    }
  }

  false
}

// Whether the file is known to stop within the frame at this offset, or just at its end.
fn ends_in_frame(file: [u8], salt: Salt, offset: Size) -> Bool {
  rest = file.size - offset - frame_header_size
  rest < 0 or (header_at(file, salt, offset) is some(header) and u64(rest) <= header.payload_size)
}

// Another file's header passes as this one's at one offset in every 2^32, so a moved frame only
// counts if its offset is less than this far past the file's end.
const moved_frame_reach = 1 << 20

// Whether what seems a torn end has a whole frame that was written for that part of the file, and
// that the reader takes for a later one. Bytes that are lost or added move the frames after them.
fn has_moved_frame(file: [u8], salt: Salt, end: Size, reader: any Reader) -> Bool {
  claim if ends_in_frame(file, salt, end) { not result }

  if ends_in_frame(file, salt, end) { return false }
  for found_at in end..file.size - frame_header_size {
    (header, payload) = unchecked_frame_at(file, found_at) else continue
    written_at = offset_of(header, salt, from: end)
    if written_at >= file.size + moved_frame_reach { continue }

    // An old block may hold an earlier try at the torn frame, which was cut off as its sync failed.
    if written_at == end and (found_at - written_at) % sector_size == 0 { continue }

    // The checksum comes last, since it reads all of a size that may be nonsense.
    if reader.is_later(payload) and header.payload_checksum == crc.crc32c(0, payload) {
      return true
    }
  }

  false
}

// What `header_checksum` takes in after the salt: the offset's 8 bytes, and the header's fields.
const bytes_after_salt = 8 + header_checksum_at

// The first offset, starting at `from`, at which the header's checksum is right.
fn offset_of(header: FrameHeader, salt: Salt, from: Size) -> Int {
  var high = from - from % (1 << 32)
  loop {
    // A CRC is linear, so the difference is the offset's low half, shifted through all those bytes.
    difference = header.checksum ^ header_checksum(salt, high, header.fields)
    low = unshift_crc(difference, bytes_after_salt)
    if high + Int(low) >= from { return high + Int(low) }
    high += 1 << 32
  }
}

// What a CRC-32C's register held before it took in this many zero bytes.
fn unshift_crc(take register: u32, byte_count: Size) -> u32 {
  for _ in 0..8 * byte_count {
    carry = register >> 31
    register = ((register ^ (carry * crc32c_polynomial)) <<% 1) | carry
  }

  register
}

// What a kill leaves of a frame is never taken for damage, whatever the frame holds.
pub proof fn cut_frame_is_torn(file: [u8], salt: Salt, offset: Size, payload: [u8]) {
  require offset <= file.size <= Size.max_items()

  claim if frame(salt, offset, payload) returns framed
      and file.size - offset < framed.size
      and appears_at(framed, file[offset..], 0) {
    payload_at(file, salt, offset) is none
      and not has_frame_in_place(file, salt, offset)
      and ends_in_frame(file, salt, offset)
  }
}
