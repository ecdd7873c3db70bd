// Tests what becomes of a command when the line loses its end, and the script connects again.

import ../deck { at, bench }
import ../liquid_handler { Handler, Serial, Step, Stopped }
import ../protocol { frame_size }

with liquid_handler

// Loses the end of one write, which is the one that follows `after` whole ones.
type CuttingLine { after: Int, lost: Int }

CuttingLine is Serial {
  forward open, read

  fn write(edit self, bytes: [u8]) -> Serial.write {
    size = if @after == 0 { bytes.size - @lost } else { bytes.size }
    @after -= 1
    expect Serial.write(bytes[..size]) is :written
    :written
  }
}

// Starts a run whose hello has this sequence number.
fn connect_as(sequence: u32) -> Handler {
  Random.below.answer_next(sequence -% 1)
  liquid_handler.connect(bench, timeout: 200ms)
}

const source = at(20, 40, 10)
const fill: List<Step> = [:move_to(source), :aspirate(100)]

// This frame's checksum ends in the marker's value.
test "connecting doesn't set off dispense number 61, whose last byte was lost" {
  var handler = connect_as(56)
  handler.run(fill)
  with Serial = CuttingLine { after: 0, lost: 1 } {
    expect handler.dispense(50) fails Stopped { cause: :no_acknowledgement(_), .. }
  }

  found = liquid_handler.connect(bench).position() catch _ { none }
  expect Serial.transfers == [:aspirated(100, source)] and Serial.held == 100
  expect found == source
}
