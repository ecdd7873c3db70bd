// The handler's serial protocol, as PROTOCOL.md describes it. Scripts don't need this module. It's
// public for tools that record a line or stand in for a handler.

pub module

must only panic explicitly

import crc
import ./deck { Microliters, Millimeters, Position }
import ./wire_format { has_fields, is_frame, is_reply_frame, is_request_frame }

pub type Command =
  | hello  // starts a session, and asks where the arm is
  | move_z(Millimeters)
  | move_xy(Millimeters, Millimeters)
  | aspirate(Microliters)
  | dispense(Microliters)

pub Command is Shown {
  fn text(self) -> LogLine {
    match self {
      :hello => "connect"
      :move_z(z) => "move Z to {z}"
      :move_xy(x, y) => "move X and Y to ({x}, {y})"
      :aspirate(volume) => "aspirate {volume} µL"
      :dispense(volume) => "dispense {volume} µL"
    }
  }
}

// A command with the number that the handler's replies will quote.
pub data Request { sequence: u32, command: Command }

pub type Message =
  | acknowledged(Position)  // The command is done, and the arm has come to rest here.
  | position(Position)      // The command is still under way, and the arm is passing here.
  | rejected(Rejection)

pub type Rejection =
  | out_of_sequence  // The handler was restarted, or another session has taken it over.
  | pipette_full
  | pipette_empty
  | hardware_fault(i32)

pub Rejection is Shown {
  fn text(self) -> LogLine {
    match self {
      :out_of_sequence => "it was restarted, or another run has taken it over"
      :pipette_full => "the pipette can't hold that much"
      :pipette_empty => "the pipette doesn't have that much"
      :hardware_fault(code) => "hardware fault {code}"
    }
  }
}

// What the handler says about the command that has this sequence number.
pub data Reply { sequence: u32, message: Message }

pub const frame_size = 28
const start_marker: u8 = 0xa5
const word_size = 5
const checksum_at = 22
const end_at = 27

pub type Frame = [u8; frame_size]

// What a frame carries. Every kind of message has the same layout, and leaves unused fields zero.
data Contents { kind: u8, sequence: u32, fields: (i32, i32, i32) }

pub fn Request.encode(self) -> Frame {
  claim is_request_frame(result, self)

  (kind, fields): (u8, (i32, i32, i32)) = match @command {
    :hello => ('H', (0, 0, 0))
    :move_z(z) => ('Z', (i32(z.units), 0, 0))
    :move_xy(x, y) => ('X', (i32(x.units), i32(y.units), 0))
    :aspirate(volume) => ('A', (i32(volume.units), 0, 0))
    :dispense(volume) => ('D', (i32(volume.units), 0, 0))
  }

  pack(Contents { kind, sequence: @sequence, fields })
}

// Returns none unless the bytes are exactly one undamaged frame that holds a command.
pub fn Request.decode(bytes: [u8]) -> Request? {
  claim every request: Request { (result == request) == is_request_frame(bytes, request) }

  contents = try unpack(bytes)
  command: Command = match (contents.kind, contents.fields) {
    ('H', (0, 0, 0)) => :hello
    ('Z', (z, 0, 0)) => :move_z(Millimeters.units(z))
    ('X', (x, y, 0)) => :move_xy(Millimeters.units(x), Millimeters.units(y))
    ('A', (volume, 0, 0)) if volume >= 0 => :aspirate(Microliters.units(volume))
    ('D', (volume, 0, 0)) if volume >= 0 => :dispense(Microliters.units(volume))
    else => return none
  }

  Request { sequence: contents.sequence, command }
}

// Encoding a command into a frame and decoding the frame gives the same command.
pub proof fn request_reads_back(request: Request) {
  claim Request.decode(request.encode()) == request
}

pub fn Reply.encode(self) -> Frame {
  claim is_reply_frame(result, self)

  (kind, fields): (u8, (i32, i32, i32)) = match @message {
    :acknowledged(position) => ('k', position_fields(position))
    :position(position) => ('p', position_fields(position))
    :rejected(:out_of_sequence) => ('r', (1, 0, 0))
    :rejected(:pipette_full) => ('r', (2, 0, 0))
    :rejected(:pipette_empty) => ('r', (3, 0, 0))
    :rejected(:hardware_fault(code)) => ('r', (4, code, 0))
  }

  pack(Contents { kind, sequence: @sequence, fields })
}

// Returns none unless the bytes are exactly one undamaged frame that holds a reply.
pub fn Reply.decode(bytes: [u8]) -> Reply? {
  claim every reply: Reply { (result == reply) == is_reply_frame(bytes, reply) }

  contents = try unpack(bytes)
  message: Message = match (contents.kind, contents.fields) {
    ('k', fields) => :acknowledged(position_from(fields))
    ('p', fields) => :position(position_from(fields))
    ('r', (1, 0, 0)) => :rejected(:out_of_sequence)
    ('r', (2, 0, 0)) => :rejected(:pipette_full)
    ('r', (3, 0, 0)) => :rejected(:pipette_empty)
    ('r', (4, code, 0)) => :rejected(:hardware_fault(code))
    else => return none
  }

  Reply { sequence: contents.sequence, message }
}

pub proof fn reply_reads_back(reply: Reply) { claim Reply.decode(reply.encode()) == reply }

// On a line that echoes, a command can't pass for its own acknowledgement.
pub proof fn echo_is_no_reply(request: Request) { claim Reply.decode(request.encode()) is none }

// Finds the frames in a stream of bytes, however it's split up, and skips whatever is between them.
pub type FrameReader { bytes: List<u8> = [], start: Size = 0 } where start <= bytes.size

// The bytes that have been pushed, and not yet returned or skipped.
pub spec fn FrameReader.pending(self) -> [u8] { @bytes[@start..] }

pub fn FrameReader.new() -> FrameReader {
  claim result.pending().is_empty()

  FrameReader {}
}

pub fn FrameReader.push(edit self, chunk: [u8]) {
  claim @pending() == (old self).pending() + chunk

  // Dropping the used bytes copies the rest, so it's put off until they're the greater part.
  if @start > @bytes.size / 2 { self = FrameReader { bytes: copy @bytes[@start..] } }
  @bytes.extend(chunk)
}

// Returns the next undamaged frame, or none until more bytes are pushed.
pub fn FrameReader.next(edit self) -> List<u8>? {
  spec earlier = (old self).pending()

  // No byte is made up or returned twice.
  claim @pending().size <= earlier.size and @pending() == earlier[earlier.size - @pending().size..]
  claim if result is some(frame) {
    end = earlier.size - @pending().size
    end >= frame_size and frame == earlier[end - frame_size..end] and is_frame(frame)
  }

  // No frame is passed over, or left waiting.
  claim every at in 0..earlier.size - @pending().size - (result?.size else 0) {
    not is_frame(earlier[at..at + frame_size])
  }

  claim if result is none { @pending().size < frame_size }

  while @bytes.size - @start >= frame_size {
    decreases @bytes.size - @start

    candidate = @bytes[@start..@start + frame_size]
    if unpack(candidate) is not none {
      @start += frame_size
      return copy candidate
    }

    // Only one byte is skipped, since a whole frame may begin inside one that was cut short.
    @start += 1
  }

  none
}

fn position_fields(position: Position) -> (i32, i32, i32) {
  (i32(position.x.units), i32(position.y.units), i32(position.z.units))
}

fn position_from(fields: (i32, i32, i32)) -> Position {
  (x, y, z) = fields
  Position { x: Millimeters.units(x), y: Millimeters.units(y), z: Millimeters.units(z) }
}

fn pack(contents: Contents) -> Frame {
  claim unpack(result) == contents

  (a, b, c) = contents.fields
  var frame: Frame = [0; frame_size]
  frame[0] = start_marker
  frame[1] = contents.kind
  put_word(edit frame, 2, contents.sequence)
  put_word(edit frame, 7, u32.wrap(a))
  put_word(edit frame, 12, u32.wrap(b))
  put_word(edit frame, 17, u32.wrap(c))
  put_word(edit frame, checksum_at, crc.crc32(0, frame[..checksum_at]))
  frame[end_at] = end_marker(contents.kind)
  frame
}

// A hello is what follows a command that was cut short, so it mustn't hold that command's end.
fn end_marker(kind: u8) -> u8 {
  if kind == 'H' { 0x96 } else { 0xc3 }
}

// A byte takes only seven bits of the word, so that no number can look like a marker.
fn put_word(edit frame: Frame, at: Int, word: u32) {
  require 0 <= at <= frame_size - word_size

  for offset, shift in [28, 21, 14, 7, 0] { frame[at + offset] = u8((word >> shift) & 0x7f) }
}

// Returns none unless the bytes are ones that `put_word` could have written.
fn word_at(bytes: [u8], at: Int) -> u32? {
  require 0 <= at <= bytes.size - word_size

  var word = 0
  for offset in 0..word_size {
    byte = bytes[at + offset]
    if byte > 0x7f { return none }
    word = word * 0x80 + byte
  }

  u32.of(word)
}

fn unpack(bytes: [u8]) -> Contents? {
  claim (result is not none) == is_frame(bytes)
  claim if result is some(contents) {
    (a, b, c) = contents.fields
    has_fields(bytes, contents.kind, contents.sequence, a, b, c)
  }

  if bytes.size != frame_size or bytes[0] != start_marker { return none }
  if bytes[end_at] != end_marker(bytes[1]) { return none }
  if word_at(bytes, checksum_at) != crc.crc32(0, bytes[..checksum_at]) { return none }

  (a, b, c) = (try word_at(bytes, 7), try word_at(bytes, 12), try word_at(bytes, 17))
  fields = (i32.wrap(a), i32.wrap(b), i32.wrap(c))
  Contents { kind: bytes[1], sequence: try word_at(bytes, 2), fields }
}
