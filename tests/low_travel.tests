// Tests which position reports stop a run.

import ../deck { Position, at, bench, source }
import ../liquid_handler { Serial, Stopped }
import ../protocol { Reply, Request }

with liquid_handler

// Puts a position report ahead of the replies to each X and Y move. It has that move's sequence
// number plus `offset`.
type ReportingLine { position: Position, offset: Int = 0, due: List<u8> = [] }

ReportingLine is Serial {
  forward open

  fn write(edit self, bytes: [u8]) -> Serial.write {
    if Request.decode(bytes) is some(request) and request.command is :move_xy(_, _) {
      sequence = u32.wrap(request.sequence + @offset)
      @due.extend(Reply { sequence, message: :position(@position) }.encode())
    }

    expect Serial.write(bytes) is :written
    :written
  }

  fn read(edit self) -> Serial.read {
    if not @due.is_empty() { return :received(replace(edit @due, [])) }
    :received(bytes) = Serial.read() else panic("the line is up")
    :received(bytes)
  }
}

test "nothing is drawn after the arm has reported crossing the deck low" {
  var handler = liquid_handler.connect(bench)
  with Serial = ReportingLine { position: at(10, 20, 30) } {
    expect handler.run([:move_to(source), :aspirate(50)]) fails Stopped { .. }
  }

  expect Serial.commands == [:hello, :move_z(80.1), :move_xy(20, 40)]
  expect handler.stop?.last_seen == at(10, 20, 30)
}

test "a report a micrometer below the safe height stops the run, whatever is acknowledged" {
  var handler = liquid_handler.connect(bench)
  low = at(10, 20, 79.999)
  with Serial = ReportingLine { position: low } {
    expect handler.move_to(source) fails Stopped {
      command: :move_xy(20, 40),
      cause: :low_travel(low),
      last_seen: low,
      air: 0,
    }
  }

  expect handler.move_to(source) fails Stopped { cause: :low_travel(low), .. }
  expect handler.aspirate(50) fails Stopped { cause: :low_travel(low), .. }
  expect Serial.commands == [:hello, :move_z(80.1), :move_xy(20, 40)] and handler.steps_done == 0
  expect Serial.position() == at(20, 40, 80.1)
}

test "a report at the safe height stops nothing" {
  var handler = liquid_handler.connect(bench)
  with Serial = ReportingLine { position: at(10, 20, 80) } { handler.move_to(source) }
  expect handler.position() == source and handler.steps_done == 1
}

test "a low report with another command's number stops nothing, even during travel" {
  var handler = liquid_handler.connect(bench)
  with Serial = ReportingLine { position: at(0, 0, 30), offset: each(-2, -1, 1) } {
    handler.move_to(source)
  }

  expect handler.position() == source and handler.steps_done == 1
}

test "low reports for the Z commands on either side of the travel stop nothing" {
  var handler = liquid_handler.connect(bench)
  Serial.report_position(at(20, 40, 30), after: 2)
  with Serial = ReportingLine { position: at(0, 0, 30), offset: -1 } { handler.move_to(source) }
  expect handler.position() == source and handler.steps_done == 1
}

test "one low report among high ones stops the run at once, even if no acknowledgement follows" {
  var handler = liquid_handler.connect(bench)
  for position in [at(5, 10, 80), at(10, 20, 79.999), at(15, 30, 80.1)] {
    Serial.report_position(position, after: 1)
  }

  if each(true, false) { Serial.drop_acknowledgement(after: 1) }
  start = Clock.monotonic()
  expect handler.move_to(source) fails Stopped { cause: :low_travel(at(10, 20, 79.999)), .. }
  expect Serial.commands.last() == :move_xy(20, 40) and Clock.monotonic() - start < 1s
}
