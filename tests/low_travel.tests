// Tests which position reports stop a run.

import ../deck { Position, at, bench }
import ../liquid_handler { Serial }
import ../protocol { Reply, Request }

with liquid_handler

// Puts a position report ahead of the replies to each X and Y move. It has that move's sequence
// number plus `offset`.
type ReportingLine { position: Position, offset: Int = 0, due: List<u8> = [] }

ReportingLine is Serial {
  forward open

  fn write(edit self, bytes: [u8]) -> Serial.write {
    if Request.decode(bytes) is some(request) and request.command is :move_xy(_, _) {
      sequence = u32.wrap(request.sequence + @offset)
      @due.extend(Reply { sequence, message: :position(@position) }.encode())
    }

    expect Serial.write(bytes) is :written
    :written
  }

  fn read(edit self) -> Serial.read {
    if not @due.is_empty() { return :received(replace(edit @due, [])) }
    :received(bytes) = Serial.read() else panic("the line is up")
    :received(bytes)
  }
}

const source = at(20, 40, 10)

test "nothing is drawn after the arm has reported crossing the deck low" {
  var handler = liquid_handler.connect(bench)
  with Serial = ReportingLine { position: at(10, 20, 30) } {
    handler.run([:move_to(source), :aspirate(50)]) catch _ {}
  }

  expect Serial.commands == [:hello, :move_z(80.1), :move_xy(20, 40)]
  expect handler.stop?.last_seen == at(10, 20, 30)
}
