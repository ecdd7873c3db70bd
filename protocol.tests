import codec
import ./deck { at }

fn from_hex(text: Str) -> List<u8> { codec.from_hex(text) else panic("the sample is hex") }

// These frames were made from PROTOCOL.md in Python, with zlib's checksum.
test "each command has the frame that the protocol describes" {
  (request, hex): (Request, Str) = each(
    (
      Request { sequence: 1, command: :hello },
      "a5480000000001000000000000000000000000000000055d25003a96",
    ),
    (
      Request { sequence: 2, command: :move_z(80.1) },
      "a55a000000000200000471640000000000000000000004106a4b6ec3",
    ),
    (
      Request { sequence: 0xffff_fffe, command: :move_xy(14.38, -0.001) },
      "a5580f7f7f7f7e000000702c0f7f7f7f7f000000000007465d362dc3",
    ),
    (
      Request { sequence: 4, command: :aspirate(50) },
      "a54100000000040000030650000000000000000000000b0c44074ec3",
    ),
    (
      Request { sequence: 5, command: :dispense(0.5) },
      "a5440000000005000000037400000000000000000000080f5b6571c3",
    ),
  )
  expect codec.hex(request.encode()) == hex
  expect Request.decode(from_hex(hex)) == request
}

// A number that's written in another way is damage, even under a checksum that matches.
test "a frame is refused if a number's byte has a bit that it doesn't use" {
  var frame = Request { sequence: 0, command: :move_xy(0, 0) }.encode()
  (offset, bit): (Int, u8) = each((0, 0x10), (0, 0x80), (1, 0x80), (4, 0x80))
  frame[each(2, 7, 12, 17) + offset] |= bit
  put_word(edit frame, checksum_at, crc.crc32(0, frame[..checksum_at]))
  expect Request.decode(frame) is none
}

test "a frame with any one byte changed is refused" (request: Request, flipped: u8) {
  if flipped == 0 { return }
  for at in 0..frame_size {
    var frame = request.encode()
    frame[at] ^= flipped
    expect Request.decode(frame) is none
  }
}

test "a frame that's too short or too long is refused" (request: Request) {
  frame = request.encode()
  expect Request.decode(frame[..frame_size - 1]) is none
  expect Request.decode(concat([frame, "x"])) is none
}

test "a sound frame that isn't a command is refused" {
  (kind, fields): (u8, (i32, i32, i32)) =
    each(('?', (0, 0, 0)), ('A', (-1, 0, 0)), ('D', (-1, 0, 0)), ('Z', (5, 5, 0)))
  expect Request.decode(pack(Contents { kind, sequence: 1, fields })) is none
}

test "each reply has the frame that the protocol describes" {
  (sequence, message, hex): (u32, Message, Str) = each(
    (
      2,
      :acknowledged(at(14.38, -0.001, 80.1)),
      "a56b0000000002000000702c0f7f7f7f7f0000047164003571025ec3",
    ),
    (2, :position(at(1, 2, 3)), "a570000000000200000007680000000f5000000017380c135c206ec3"),
    (4, :rejected(:out_of_sequence), "a57200000000040000000001000000000000000000000f6b117b53c3"),
    (4, :rejected(:pipette_full), "a57200000000040000000002000000000000000000000624183752c3"),
    (4, :rejected(:pipette_empty), "a57200000000040000000003000000000000000000000a28230812c3"),
    (
      4,
      :rejected(:hardware_fault(-17)),
      "a572000000000400000000040f7f7f7f6f00000000000c26403069c3",
    ),
  )
  reply = Reply { sequence, message }
  expect codec.hex(reply.encode()) == hex
  expect Reply.decode(from_hex(hex)) == reply
}

test "a sound frame that isn't a reply is refused" {
  (kind, fields): (u8, (i32, i32, i32)) =
    each(('K', (0, 0, 0)), ('r', (0, 0, 0)), ('r', (5, 0, 0)), ('r', (2, 1, 0)), ('r', (4, 1, 1)))
  expect Reply.decode(pack(Contents { kind, sequence: 1, fields })) is none
}

// The checksum is linear, so whether it notices some damage doesn't depend on what the frame holds.
test "an acknowledgement with any one or two bits flipped is refused" {
  sound = Reply { sequence: 2, message: :acknowledged(at(14.38, -0.001, 80.1)) }.encode()
  for first in 0..8 * frame_size {
    for second in first..8 * frame_size {
      var frame = copy sound
      frame[first / 8] ^= 1 << (first % 8)
      if second != first { frame[second / 8] ^= 1 << (second % 8) }
      expect Reply.decode(frame) is none
    }
  }
}

// Pushes the stream a chunk at a time, and returns the replies that were found in it.
fn replies_in(stream: [u8], chunk_size: Int) -> List<Reply> {
  var reader = FrameReader.new(), replies = List<Reply>()
  for chunk in stream.chunks(chunk_size) {
    reader.push(chunk)
    while reader.next() is some(frame) {
      replies.push(Reply.decode(frame) else panic("the stream has only replies"))
    }
  }

  replies
}

test "frames are found among noise, however the stream is split" (
  parts: List<(List<u8>, Reply)>,
  split: u8,
) {
  stream = parts.flat_map(((noise, reply)) => concat([noise, reply.encode()]))
  expect replies_in(stream, Int(split) + 1) == parts.map(part => part.1)
}

test "a frame that was cut short doesn't hide the next one" {
  (kept, chunk_size) = (each(0..frame_size), each(1, 100))
  for sequence in 0..u32(1000) {
    cut = Reply { sequence, message: :position(at(1, 2, 3)) }
    whole = Reply { sequence, message: :acknowledged(at(4, 5, 6)) }
    expect replies_in(concat([cut.encode()[..kept], whole.encode()]), chunk_size) == [whole]
  }
}

test "noise doesn't pile up in a reader" {
  var reader = FrameReader.new()
  for _ in 0..100 {
    reader.push(List.filled(100, start_marker))
    expect reader.next() is none and reader.bytes.size < 100 + frame_size
  }
}

// A reader that copies what's waiting, at each push or each read, runs out of time here.
test "a long recording is read quickly, however far the reading lags behind the pushes" {
  frame_count = 400_000
  pushes_per_read = each(2, 100, frame_count)
  frame = Reply { sequence: 1, message: :position(at(1, 2, 3)) }.encode()
  var reader = FrameReader.new(), found = 0
  for pushed in 1..=frame_count {
    reader.push(frame)
    if pushed % pushes_per_read == 0 and reader.next() is not none { found += 1 }
  }

  while reader.next() is not none { found += 1 }
  expect found == frame_count
}
