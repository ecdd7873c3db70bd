import codec

fn from_hex(text: Str) -> List<u8> { codec.from_hex(text) else panic("the sample is hex") }

// These frames were made from PROTOCOL.md with Python's struct and zlib.
test "each command has the frame that the protocol describes" {
  (request, hex): (Request, Str) = each(
    (Request { sequence: 1, command: :hello }, "a54800000001000000000000000000000000160c03f4"),
    (
      Request { sequence: 2, command: :move_z(80.1) },
      "a55a00000002000138e40000000000000000b5dbab6b",
    ),
    (
      Request { sequence: 0xffff_fffe, command: :move_xy(14.38, -0.001) },
      "a558fffffffe0000382cffffffff000000009725bdce",
    ),
    (
      Request { sequence: 4, command: :aspirate(50) },
      "a541000000040000c35000000000000000008b4fc0ee",
    ),
    (
      Request { sequence: 5, command: :dispense(0.5) },
      "a54400000005000001f400000000000000006775f89b",
    ),
  )
  expect codec.hex(request.encode()) == hex
  expect Request.decode(from_hex(hex)) == request
}

test "a frame with any one byte changed is refused" (request: Request, flipped: u8) {
  if flipped == 0 { return }
  for at in 0..frame_size {
    var frame = request.encode()
    frame[at] ^= flipped
    expect Request.decode(frame) is none
  }
}

test "a frame that's too short or too long is refused" (request: Request) {
  frame = request.encode()
  expect Request.decode(frame[..frame_size - 1]) is none
  expect Request.decode(concat([frame, "x"])) is none
}

test "a sound frame that isn't a command is refused" {
  (kind, fields): (u8, (i32, i32, i32)) =
    each(('?', (0, 0, 0)), ('A', (-1, 0, 0)), ('D', (-1, 0, 0)), ('Z', (5, 5, 0)))
  expect Request.decode(pack(Contents { kind, sequence: 1, fields })) is none
}
