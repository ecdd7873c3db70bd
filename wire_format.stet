// PROTOCOL.md's tables, written out for the claims on frames. A round trip can't catch a mistake
// that's made in both directions, so this shares no constant or helper with the code that it
// judges.

import crc
import ./protocol { Reply, Request }

// The most micrometers or nanoliters that one of a frame's fields can hold.
pub const field_limit = 0x7fff_ffff

pub spec fn is_request_frame(bytes: [u8], request: Request) -> Bool {
  sequence = request.sequence
  match request.command {
    :hello => has_fields(bytes, 'H', sequence, 0, 0, 0)
    :move_z(z) => has_fields(bytes, 'Z', sequence, z.units, 0, 0)
    :move_xy(x, y) => has_fields(bytes, 'X', sequence, x.units, y.units, 0)
    :aspirate(volume) => has_fields(bytes, 'A', sequence, volume.units, 0, 0)
    :dispense(volume) => has_fields(bytes, 'D', sequence, volume.units, 0, 0)
  }
}

pub spec fn is_reply_frame(bytes: [u8], reply: Reply) -> Bool {
  sequence = reply.sequence
  match reply.message {
    :position(at) => has_fields(bytes, 'p', sequence, at.x.units, at.y.units, at.z.units)
    :acknowledged(at) => has_fields(bytes, 'k', sequence, at.x.units, at.y.units, at.z.units)
    :rejected(:out_of_sequence) => has_fields(bytes, 'r', sequence, 1, 0, 0)
    :rejected(:pipette_full) => has_fields(bytes, 'r', sequence, 2, 0, 0)
    :rejected(:pipette_empty) => has_fields(bytes, 'r', sequence, 3, 0, 0)
    :rejected(:hardware_fault(code)) => has_fields(bytes, 'r', sequence, 4, code, 0)
  }
}

// The bytes have a frame's size, marker, numbers and end, and a checksum that matches.
pub spec fn is_frame(bytes: [u8]) -> Bool {
  bytes.size == 28
    and bytes[0] == 0xa5
    and is_number_at(bytes, 2)
    and is_number_at(bytes, 7)
    and is_number_at(bytes, 12)
    and is_number_at(bytes, 17)
    and is_number_at(bytes, 22)
    and unsigned_at(bytes, 22) == crc.crc32(0, bytes[..22])
    and bytes[27] == if bytes[1] == 'H' { 0x96 } else { 0xc3 }
}

pub spec fn has_fields(bytes: [u8], kind: u8, sequence: Int, a: Int, b: Int, c: Int) -> Bool {
  is_frame(bytes)
    and bytes[1] == kind
    and unsigned_at(bytes, 2) == sequence
    and signed_at(bytes, 7) == a
    and signed_at(bytes, 12) == b
    and signed_at(bytes, 17) == c
}

spec fn is_number_at(bytes: [u8], at: Int) -> Bool {
  require 0 <= at <= bytes.size - 5

  bytes[at] < 0x10
    and bytes[at + 1] < 0x80
    and bytes[at + 2] < 0x80
    and bytes[at + 3] < 0x80
    and bytes[at + 4] < 0x80
}

spec fn unsigned_at(bytes: [u8], at: Int) -> Int {
  require 0 <= at <= bytes.size - 5

  0x1000_0000 * bytes[at]
    + 0x20_0000 * bytes[at + 1]
    + 0x4000 * bytes[at + 2]
    + 0x80 * bytes[at + 3]
    + bytes[at + 4]
}

spec fn signed_at(bytes: [u8], at: Int) -> Int {
  require 0 <= at <= bytes.size - 5

  word = unsigned_at(bytes, at)
  if word < 0x8000_0000 { word } else { word - 0x1_0000_0000 }
}
