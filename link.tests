import sim { Sim }
import tasks
import ./deck { at }
import ./liquid_handler
import ./protocol { Rejection }

with liquid_handler

fn Link.ask(edit self, command: Command) -> Position {
  @transmit(command)
  @await_acknowledgement()
}

fn greeted_link() -> Link {
  var link = Link.new(2s)
  _ = link.ask(:hello)
  link
}

fn reply_frame(sequence: u32, message: Message) -> List<u8> {
  copy Reply { sequence, message }.encode()[..]
}

// Never goes quiet: every read takes 10 ms and returns `chatter`, until the line fails.
type ChatteringLine { chatter: List<u8>, until: MonotonicTime }

ChatteringLine is Serial {
  forward open, write

  fn read(self) -> Serial.read {
    Sim.delay(10)
    if Clock.monotonic() < @until { :received(@chatter) } else { :failed("it went on too long") }
  }
}

// Never answers a read or finishes a write, so only the port's own time limits end them.
type StuckLine {}

StuckLine is Serial {
  forward open

  fn write(self, _bytes: [u8]) -> Serial.write {
    Sim.delay(3_600_000)
    :written
  }

  fn read(self) -> Serial.read {
    Sim.delay(3_600_000)
    :received([])
  }
}

test "a slow acknowledgement is waited for" {
  var link = greeted_link()
  Serial.lag = 1900ms
  expect link.ask(:move_z(50)) == at(0, 0, 50)
}

test "a timeout as long as can be doesn't wrap around" {
  var link = Link.new(Duration.from_ms(Int.max_value()))
  Serial.lag = 5s
  expect link.ask(:hello) == at(0, 0, 0)
}

test "sequence numbers wrap around" {
  var link = Link { timeout: 2s, sequence: 0xffff_fffe }
  _ = link.ask(:hello)
  expect link.ask(:move_z(50)) == at(0, 0, 50) and link.sequence == 0
}

test "position reports are no acknowledgement, and don't put off the deadline" {
  var link = greeted_link()
  Serial.drop_acknowledgement()
  link.transmit(:move_z(50))
  Serial.inject(reply_frame(link.sequence, :position(at(0, 0, 50))))

  start = Clock.monotonic()
  expect link.await_acknowledgement() fails :no_acknowledgement(2s)
  expect 2s <= Clock.monotonic() - start <= 2100ms
  expect link.last_seen == at(0, 0, 50)
}

test "a handler that keeps talking and never arrives runs out of time" {
  var link = greeted_link()
  Serial.drop_acknowledgement()
  link.transmit(:move_z(50))
  chatter: List<u8> = each(
    reply_frame(link.sequence, :position(at(0, 0, 25))),
    reply_frame(link.sequence -% 1, :acknowledged(at(0, 0, 50))),
    Request { sequence: link.sequence, command: :move_z(50) }.encode()[..],
    "noise".bytes,
  )
  start = Clock.monotonic()
  with Serial = ChatteringLine { chatter, until: start + 10s } {
    expect link.await_acknowledgement() fails :no_acknowledgement(2s)
  }

  expect 2s <= Clock.monotonic() - start <= 2100ms
}

test "a read that hangs puts off the timeout by 100 ms at most" {
  timeout = each(1ms, 250ms, 2001ms)
  var link = Link.new(timeout)
  start = Clock.monotonic()
  with Serial = StuckLine {} {
    expect link.await_acknowledgement() fails :no_acknowledgement(timeout)
  }

  expect timeout <= Clock.monotonic() - start <= timeout + 100ms
}

test "a write that hangs is given up after 5 s" {
  var link = Link.new(2s)
  start = Clock.monotonic()
  with Serial = StuckLine {} {
    expect link.transmit(:hello) fails :line_failed("a write didn't finish in time")
  }

  expect Clock.monotonic() - start == 5s
}

test "only this command's latest position report says where the arm was last seen" {
  var link = greeted_link()
  Serial.drop_acknowledgement()
  link.transmit(:move_z(50))
  Serial.inject(reply_frame(link.sequence, :position(at(0, 0, 10))))
  Serial.inject(reply_frame(link.sequence, :position(at(0, 0, 20))))
  Serial.inject(reply_frame(link.sequence -% 1, :position(at(9, 9, 9))))
  Serial.inject(reply_frame(link.sequence +% 1, :acknowledged(at(9, 9, 9))))
  expect link.await_acknowledgement() fails :no_acknowledgement(_)
  expect link.last_seen == at(0, 0, 20)
}

test "a damaged, stale or echoed frame is no acknowledgement" {
  var link = greeted_link()
  Serial.drop_acknowledgement()
  link.transmit(:move_z(50))

  var damaged = reply_frame(link.sequence, :acknowledged(at(0, 0, 50)))
  damaged[each(0..protocol.frame_size)] ^= 1
  Serial.inject(damaged)
  Serial.inject(reply_frame(link.sequence -% 1, :acknowledged(at(0, 0, 50))))
  Serial.inject(reply_frame(link.sequence -% 1, :rejected(:pipette_full)))
  Serial.inject(Request { sequence: link.sequence, command: :move_z(50) }.encode())
  expect link.await_acknowledgement() fails :no_acknowledgement(_)
}

test "noise before an acknowledgement is skipped" (noise: List<u8>) {
  var link = greeted_link()
  Serial.inject(noise)
  expect link.ask(:move_z(50)) == at(0, 0, 50)
}

test "a new session isn't fooled by the late reply to an earlier one" {
  Serial.lag = 3s
  var first = Link.new(2s), second = Link.new(10s)
  expect first.ask(:hello) fails :no_acknowledgement(_)
  Serial.offset = at(1, 2, 3)
  expect second.ask(:hello) == at(1, 2, 3)
}

test "a rejection is passed on" {
  var link = greeted_link()
  expect link.ask(:dispense(1)) fails :rejected(:pipette_empty)
}

test "every kind of rejection is final, even if an acknowledgement follows it" {
  rejection: Rejection =
    each(:out_of_sequence, :pipette_full, :pipette_empty, :hardware_fault(0), :hardware_fault(-17))
  var link = greeted_link()
  Serial.drop_acknowledgement()
  link.transmit(:move_z(50))
  Serial.inject(reply_frame(link.sequence, :rejected(rejection)))
  Serial.inject(reply_frame(link.sequence, :acknowledged(at(0, 0, 50))))
  expect link.await_acknowledgement() fails :rejected(rejection)
}

test "a read that runs out of time is tried again" {
  var link = greeted_link()
  Serial.read.answer_next(each(:timed_out, :cut_short(:failed("interrupted"))))
  expect link.ask(:move_z(50)) == at(0, 0, 50)
}

test "the bytes of a read that ran out of time aren't lost" {
  var link = greeted_link()
  Serial.drop_acknowledgement()
  link.transmit(:move_z(50))
  frame = reply_frame(link.sequence, :acknowledged(at(0, 0, 50)))
  Serial.read.answer_next(:cut_short(:received(frame[..9])))
  Serial.read.answer_next(:received(frame[9..]))
  expect link.await_acknowledgement() == at(0, 0, 50)
}

test "a write that isn't known to be whole fails the line" {
  var link = greeted_link()
  Serial.write.answer_next(each(:failed("gone"), :timed_out, :cut_short(:written), :malformed))
  expect link.transmit(:move_z(50)) fails :line_failed(_)
}

test "a broken read fails the line" {
  var link = greeted_link()
  Serial.read.answer_next(each(:failed("gone"), :malformed))
  expect link.ask(:move_z(50)) fails :line_failed(_)
}

test "a broken line is reported in the provider's words, if it has any" {
  var link = greeted_link()
  Serial.read.answer_next(:failed("gone"))
  expect link.ask(:move_z(50)) fails :line_failed("gone")
  Serial.read.answer_next(:malformed)
  expect link.ask(:move_z(50)) fails :line_failed("a read gave no valid result")
  Serial.write.answer_next(:malformed)
  expect link.ask(:move_z(50)) fails :line_failed("a write gave no valid result")
}

test "the caller's own deadline ends the wait" {
  var link = greeted_link()
  Serial.lag = 1s
  expect tasks.limit_waits(300ms, () => link.ask(:move_z(50))) fails :canceled
  expect tasks.limit_waits(0s, () => link.transmit(:move_z(50))) fails :canceled
}
