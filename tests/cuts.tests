// Tests what becomes of a command when the line loses its end, and the script connects again.

import ../deck { at, bench, source }
import ../liquid_handler { Handler, Serial, Step, Stopped }
import ../protocol { Request, frame_size }

with liquid_handler

// Loses the end of one write, which is the one that follows `after` whole ones.
type CuttingLine { after: Int, lost: Int }

CuttingLine is Serial {
  forward open, read

  fn write(edit self, bytes: [u8]) -> Serial.write {
    size = if @after == 0 { bytes.size - @lost } else { bytes.size }
    @after -= 1
    expect Serial.write(bytes[..size]) is :written
    :written
  }
}

// Starts a run whose hello has this sequence number.
fn connect_as(sequence: u32) -> Handler {
  Random.below.answer_next(sequence -% 1)
  liquid_handler.connect(bench, timeout: 200ms)
}

const fill: List<Step> = [:move_to(source), :aspirate(100)]

test "connecting doesn't set off dispense number 61, whose last byte was lost" {
  var handler = connect_as(56)
  handler.run(fill)
  with Serial = CuttingLine { after: 0, lost: 1 } {
    expect handler.dispense(50) fails Stopped { cause: :no_acknowledgement(_), .. }
  }

  found = liquid_handler.connect(bench).position() catch _ { none }
  expect Serial.transfers == [:aspirated(100, source)] and Serial.held == 100
  expect found == source
}

// With the dispense five after the hello, these give it 61, all markers, and numbers that wrap.
fn each_sequence() -> u32 {
  each(0, 56, 0xa5a5_a5a0, 0x7fff_fffd, 0xffff_fffa, 0xffff_fffd)
}

fn check_cut_dispense(sequence: u32, lost: Int, next_sequence: u32) {
  var handler = connect_as(sequence)
  handler.run(fill)
  with Serial = CuttingLine { after: 0, lost } {
    expect handler.dispense(50) fails Stopped { cause: :no_acknowledgement(_), .. }
  }

  expect connect_as(next_sequence).position() == source and Serial.position() == source
  expect Serial.transfers == [:aspirated(100, source)] and Serial.held == 100
}

test "a dispense is never made, however much of its end was lost" {
  sequence = each_sequence()
  check_cut_dispense(sequence, each(1..=frame_size), sequence +% each(0, 4, 5))
}

test "a cut dispense is never made, whatever the sequence numbers" (
  sequence: u32,
  pick: u8,
  next_sequence: u32,
) {
  check_cut_dispense(sequence, pick % frame_size + 1, next_sequence)
}

test "no part of a move is made if its end was lost" {
  var handler = connect_as(each_sequence())
  after = each(0..3)
  with Serial = CuttingLine { after, lost: each(1..=frame_size) } {
    expect handler.move_to(source) fails Stopped { cause: :no_acknowledgement(_), .. }
  }

  expected = [at(0, 0, 0), at(0, 0, 80.1), at(20, 40, 80.1)][after]
  expect liquid_handler.connect(bench).position() == expected and Serial.position() == expected
}

// There are enough frames here for their checksums to end in every value.
test "a cut dispense isn't completed by a hello, even one that loses its own beginning" {
  for sequence in 0..u32(2000) {
    dispense = Request { sequence, command: :dispense(50) }.encode()
    hello = Request { sequence: sequence *% 0x9e37_79b9, command: :hello }.encode()
    for lost in 0..frame_size {
      expect Serial.write(concat([dispense[..frame_size - 1], hello[lost..]])) is :written
    }
  }

  expect Serial.commands.count(command => command != :hello) == 0
  expect Serial.commands.size == 2000
}
