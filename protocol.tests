import codec
import ./deck { at }

fn from_hex(text: Str) -> List<u8> { codec.from_hex(text) else panic("the sample is hex") }

// These frames were made from PROTOCOL.md with Python's struct and zlib.
test "each command has the frame that the protocol describes" {
  (request, hex): (Request, Str) = each(
    (Request { sequence: 1, command: :hello }, "a54800000001000000000000000000000000160c03f4"),
    (
      Request { sequence: 2, command: :move_z(80.1) },
      "a55a00000002000138e40000000000000000b5dbab6b",
    ),
    (
      Request { sequence: 0xffff_fffe, command: :move_xy(14.38, -0.001) },
      "a558fffffffe0000382cffffffff000000009725bdce",
    ),
    (
      Request { sequence: 4, command: :aspirate(50) },
      "a541000000040000c35000000000000000008b4fc0ee",
    ),
    (
      Request { sequence: 5, command: :dispense(0.5) },
      "a54400000005000001f400000000000000006775f89b",
    ),
  )
  expect codec.hex(request.encode()) == hex
  expect Request.decode(from_hex(hex)) == request
}

test "a frame with any one byte changed is refused" (request: Request, flipped: u8) {
  if flipped == 0 { return }
  for at in 0..frame_size {
    var frame = request.encode()
    frame[at] ^= flipped
    expect Request.decode(frame) is none
  }
}

test "a frame that's too short or too long is refused" (request: Request) {
  frame = request.encode()
  expect Request.decode(frame[..frame_size - 1]) is none
  expect Request.decode(concat([frame, "x"])) is none
}

test "a sound frame that isn't a command is refused" {
  (kind, fields): (u8, (i32, i32, i32)) =
    each(('?', (0, 0, 0)), ('A', (-1, 0, 0)), ('D', (-1, 0, 0)), ('Z', (5, 5, 0)))
  expect Request.decode(pack(Contents { kind, sequence: 1, fields })) is none
}

test "each reply has the frame that the protocol describes" {
  (sequence, message, hex): (u32, Message, Str) = each(
    (2, :acknowledged(at(14.38, -0.001, 80.1)), "a56b000000020000382cffffffff000138e4e2f96504"),
    (2, :position(at(1, 2, 3)), "a57000000002000003e8000007d000000bb8ac43be47"),
    (4, :rejected(:out_of_sequence), "a572000000040000000100000000000000001786d07a"),
    (4, :rejected(:pipette_full), "a572000000040000000200000000000000002e0becbf"),
    (4, :rejected(:pipette_empty), "a572000000040000000300000000000000003970f8fc"),
    (4, :rejected(:hardware_fault(-17)), "a5720000000400000004ffffffef00000000a72c2221"),
  )
  reply = Reply { sequence, message }
  expect codec.hex(reply.encode()) == hex
  expect Reply.decode(from_hex(hex)) == reply
}

test "a sound frame that isn't a reply is refused" {
  (kind, fields): (u8, (i32, i32, i32)) =
    each(('K', (0, 0, 0)), ('r', (0, 0, 0)), ('r', (5, 0, 0)), ('r', (2, 1, 0)), ('r', (4, 1, 1)))
  expect Reply.decode(pack(Contents { kind, sequence: 1, fields })) is none
}

// The checksum is linear, so whether it notices some damage doesn't depend on what the frame holds.
test "an acknowledgement with any one or two bits flipped is refused" {
  sound = Reply { sequence: 2, message: :acknowledged(at(14.38, -0.001, 80.1)) }.encode()
  for first in 0..8 * frame_size {
    for second in first..8 * frame_size {
      var frame = copy sound
      frame[first / 8] ^= 1 << (first % 8)
      if second != first { frame[second / 8] ^= 1 << (second % 8) }
      expect Reply.decode(frame) is none
    }
  }
}

// Pushes the stream a chunk at a time, and returns the replies that were found in it.
fn replies_in(stream: [u8], chunk_size: Int) -> List<Reply> {
  var reader = FrameReader.new(), replies = List<Reply>()
  for chunk in stream.chunks(chunk_size) {
    reader.push(chunk)
    while reader.next() is some(frame) {
      replies.push(Reply.decode(frame) else panic("the stream has only replies"))
    }
  }

  replies
}

test "frames are found among noise, however the stream is split" (
  parts: List<(List<u8>, Reply)>,
  split: u8,
) {
  stream = parts.flat_map(((noise, reply)) => concat([noise, reply.encode()]))
  expect replies_in(stream, Int(split) + 1) == parts.map(part => part.1)
}

test "a frame that was cut short doesn't hide the next one" {
  cut = Reply { sequence: 1, message: :position(at(1, 2, 3)) }
  whole = Reply { sequence: 1, message: :acknowledged(at(4, 5, 6)) }
  stream = concat([cut.encode()[..each(0..frame_size)], whole.encode()])
  expect replies_in(stream, each(1, 100)) == [whole]
}

test "noise doesn't pile up in a reader" {
  var reader = FrameReader.new()
  for _ in 0..100 {
    reader.push(List.filled(100, start_marker))
    expect reader.next() is none and reader.bytes.size < 100 + frame_size
  }
}

// A reader that copies what's waiting, at each push or each read, runs out of time here.
test "a long recording is read quickly, however far the reading lags behind the pushes" {
  frame_count = 400_000
  pushes_per_read = each(2, 100, frame_count)
  frame = Reply { sequence: 1, message: :position(at(1, 2, 3)) }.encode()
  var reader = FrameReader.new(), found = 0
  for pushed in 1..=frame_count {
    reader.push(frame)
    if pushed % pushes_per_read == 0 and reader.next() is not none { found += 1 }
  }

  while reader.next() is not none { found += 1 }
  expect found == frame_count
}
