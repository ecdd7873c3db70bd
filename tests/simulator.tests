// Tests the simulated handler by itself, with frames that are written by hand.

import sim { Sim }
import tasks
import ../deck { Millimeters, Position, at }
import ../liquid_handler { Serial }
import ../protocol { Command, Message, Reply, Request }

with liquid_handler

// Sends a command, and returns what the handler says about it in the next second.
fn ask(sequence: u32, command: Command) -> List<Message> {
  expect Serial.write(Request { sequence, command }.encode()) is :written
  listen(sequence)
}

fn listen(sequence: u32) -> List<Message> {
  replies_within(1s).filter(reply => reply.sequence == sequence).map(reply => reply.message)
}

fn replies_within(time: Duration) -> List<Reply> {
  var replies = List<Reply>()
  deadline = Clock.monotonic() + time
  while Clock.monotonic() < deadline {
    :received(bytes) = Serial.read() else panic("the line is up")
    if Reply.decode(bytes) is some(reply) { replies.push(reply) }
  }

  replies
}

test "a move gets a position report and then an acknowledgement" {
  _ = ask(7, :hello)
  expect ask(8, :move_z(50)) == [:position(at(0, 0, 0)), :acknowledged(at(0, 0, 50))]
  expect ask(9, :move_xy(1, 2)) == [:position(at(0, 0, 50)), :acknowledged(at(1, 2, 50))]
  expect Serial.lowest_travel == 50
}

test "a position that's asked for is reported during its command, and counts only as travel" {
  Serial.report_position(at(0, 0, 7), after: 1)
  Serial.report_position(at(1, 1, 30), after: 2)
  Serial.report_position(at(1, 2, 40), after: 2)
  expect ask(1, :hello).size == 2
  expect ask(2, :move_z(50))[1..] == [:position(at(0, 0, 7)), :acknowledged(at(0, 0, 50))]
  expect ask(3, :move_xy(1, 2))[1..]
    == [:position(at(1, 1, 30)), :position(at(1, 2, 40)), :acknowledged(at(1, 2, 50))]
  expect Serial.lowest_travel == 30
}

test "lag holds back the acknowledgement" {
  Serial.lag = 900ms
  expect ask(1, :hello).last() == :acknowledged(at(0, 0, 0))
  Serial.lag = 1100ms
  expect ask(2, :move_z(5)) == [:position(at(0, 0, 0))]
}

test "drift builds up with each move" {
  Serial.drift = at(0.01, 0, -0.02)
  _ = ask(1, :hello)
  _ = ask(2, :move_z(50))
  expect ask(3, :move_xy(1, 2)).last() == :acknowledged(at(1.02, 2, 49.96))
  expect Serial.lowest_travel == 49.96
}

test "a command whose acknowledgement is dropped is still carried out" {
  Serial.drop_acknowledgement(after: 1)
  expect ask(1, :hello).last() is some(:acknowledged(_))
  expect ask(2, :aspirate(5)) == [:position(at(0, 0, 0))]
  expect ask(3, :dispense(5)).last() is some(:acknowledged(_))
}

test "the pipette can be filled and emptied, but no further" {
  _ = ask(1, :hello)
  expect ask(2, :aspirate(1000)).last() is some(:acknowledged(_))
  expect ask(3, :aspirate(0.001)).last() == :rejected(:pipette_full)
  expect ask(4, :dispense(1000)).last() is some(:acknowledged(_))
  expect ask(5, :dispense(0.001)).last() == :rejected(:pipette_empty)
  expect Serial.transfers == [:aspirated(1000, at(0, 0, 0)), :dispensed(1000, at(0, 0, 0))]
}

test "a command is rejected if it's repeated, skips a number or has no session" {
  expect ask(0, :aspirate(5)) == [:rejected(:out_of_sequence)]
  _ = ask(0xffff_ffff, :hello)
  expect ask(0, :aspirate(5)).last() is some(:acknowledged(_))
  expect ask(each(0, 2), :aspirate(5)) == [:rejected(:out_of_sequence)]
  Serial.restart()
  expect ask(1, :aspirate(5)) == [:rejected(:out_of_sequence)]
  expect Serial.held == 5
}

// Importers judge their scripts by these records, so they mustn't look better than the truth.
test "the lowest travel is the lowest of all so far, at either end of a move" {
  _ = ask(1, :hello)
  _ = ask(2, :move_z(50))
  Serial.drift = at(0, 0, 1)
  _ = ask(3, :move_xy(1, 2))
  expect Serial.lowest_travel == 50
  _ = ask(4, :move_z(90))
  _ = ask(5, :move_xy(3, 4))
  expect Serial.lowest_travel == 50
}

test "liquid is recorded where the arm really is, and moving it adds no drift" {
  _ = ask(1, :hello)
  Serial.offset = at(1, 2, 3)
  Serial.drift = at(1, 1, 1)
  _ = ask(2, :aspirate(5))
  _ = ask(3, :dispense(2))
  expect Serial.transfers == [:aspirated(5, at(1, 2, 3)), :dispensed(2, at(1, 2, 3))]
  expect Serial.held == 3 and Serial.position() == at(1, 2, 3)
}

test "several acknowledgements can be dropped" {
  Serial.drop_acknowledgement()
  Serial.drop_acknowledgement(after: 2)
  expect [ask(1, :hello).size, ask(2, :hello).size, ask(3, :hello).size] == [1, 2, 1]
}

test "a command waits its turn behind a slow one" {
  Serial.lag = 700ms
  expect Serial.write(Request { sequence: 1, command: :hello }.encode()) is :written
  expect ask(2, :move_z(5)) == [:position(at(0, 0, 0))]
  expect listen(2) == [:acknowledged(at(0, 0, 5))]
}

// Where the next test's arm is after that many of its moves and knocks.
fn arm_after(moves: Int, knocks: Int) -> Position {
  z: Millimeters = if moves == 0 { 0 } else { 10 }
  at(
    Millimeters(9) * knocks,
    Millimeters(1) * moves + Millimeters(0.1) * knocks,
    z - Millimeters(2) * knocks,
  )
}

// Each command lags by an even number of milliseconds, and each knock comes after an odd number, so
// that they never tie. The moves are all sent at once, and drift.
test "each reply says where the arm is at that moment, whenever it's knocked" (
  lags: [u8; 3],
  knocks: [u8; 4],
) {
  sim.set_max_delay(0ms)
  _ = ask(0, :hello)
  Serial.drift = at(0, 1, 0)
  knock_times = knocks.map(knock => 1ms + 4ms * Int(knock))

  var expected = List<Message>(), time = 0ms
  for index, lag in lags {
    Serial.lag = 2ms * Int(lag)
    expect Serial.write(Request { sequence: u32(index + 1), command: :move_z(10) }.encode())
      is :written

    expected.push(:position(arm_after(index, knock_times.count(knock => knock < time))))
    time += Serial.lag
    expected.push(:acknowledged(arm_after(index + 1, knock_times.count(knock => knock < time))))
  }

  (heard, _) = tasks.all(
    () => replies_within(2s).map(reply => reply.message),
    () => tasks.each_index(knock_times.size, index => {
      _ = tasks.sleep(knock_times[index])
      Serial.offset = at(Serial.offset.x + 9, Serial.offset.y + 0.1, Serial.offset.z - 2)
    }),
  )
  expect heard == expected
}

test "a knock doesn't change an acknowledgement that's still to be read" {
  Serial.lag = each(0s, 20ms, 2s)
  expect Serial.write(Request { sequence: 1, command: :hello }.encode()) is :written
  _ = tasks.sleep(Serial.lag + 1ms)
  Serial.offset = at(9, 0, 0)
  expect listen(1) == [:position(at(0, 0, 0)), :acknowledged(at(0, 0, 0))]
}

test "a knock moves the replies that are still to come, but not a position that was asked for" {
  Serial.lag = 1500ms
  _ = ask(1, :hello)
  Serial.lag = 0s
  Serial.report_position(at(0, 0, 7))
  expect Serial.write(Request { sequence: 2, command: :move_z(50) }.encode()) is :written
  Serial.offset = at(9, 0, 0)
  expect listen(2) == [:position(at(9, 0, 0)), :position(at(0, 0, 7)), :acknowledged(at(9, 0, 50))]
}

// Notes when a write reaches it.
type TimedLine { reached_ms: Int = 0 }

TimedLine is Serial {
  forward open, read

  fn write(edit self, _bytes: [u8]) -> Serial.write {
    @reached_ms = Sim.now()
    :written
  }
}

// The simulated handler times its reads by this, and lag.tests its knocks.
test "a call takes 1 ms to reach the handler, and its answer 1 ms to come back" {
  (start, start_ms) = (Clock.monotonic(), Sim.now())
  with Serial = TimedLine {} {
    expect Serial.write("x") is :written and Serial.reached_ms == start_ms + 1
  }

  expect Clock.monotonic() - start == 2ms
}

test "a restart loses the replies that were still to come" {
  Serial.lag = 1500ms
  _ = ask(1, :hello)
  Serial.restart()
  expect listen(1) == []
}

test "a restart loses a hello that lacked only its last byte" {
  frame = Request { sequence: 1, command: :hello }.encode()
  expect Serial.write(frame[..frame.size - 1]) is :written
  Serial.restart()
  expect Serial.write(frame[frame.size - 1..]) is :written
  expect Serial.commands == []
}

test "a restarted handler hears only the commands that come whole afterward" (
  split: Request,
  whole: Request,
) {
  frame = split.encode()
  restart_at = each(1..frame.size)
  expect Serial.write(frame[..restart_at]) is :written
  Serial.restart()
  expect Serial.write(concat([frame[restart_at..], whole.encode()])) is :written
  expect Serial.commands == [whole.command]
}

test "injected bytes aren't held back by the lag" {
  Serial.lag = 5s
  Serial.inject("noise")
  expect Serial.read() is :received(bytes) and bytes == "noise".bytes
}

test "a frame may be written in pieces" {
  frame = Request { sequence: 1, command: :hello }.encode()
  expect Serial.write(frame[..9]) is :written and Serial.commands == []
  expect Serial.write(frame[9..]) is :written and Serial.commands == [:hello]
}

test "an unplugged handler can't be opened, written or read" {
  Serial.is_unplugged = true
  expect Serial.open("/dev/ttyUSB0") is :failed(_) and Serial.read() is :failed(_)
  expect Serial.write(Request { sequence: 1, command: :hello }.encode()) is :failed(_)
  expect Serial.commands == []
}
