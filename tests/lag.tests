// Tests runs on a simulated handler that takes its time.

import tasks
import ../deck { Position, at, bench }
import ../labware { largest_plate, trough, well_names }
import ../layout { layout_of, trough_and_plate }
import ../liquid_handler { Handler, Serial, Stopped }
import ../report { OffTarget }

with liquid_handler

// Aspirates from the trough at a lag of 2 s, while another task waits and then knocks the arm.
fn aspirate_with_knock(knock: Position, after: Duration) -> Handler {
  var handler = liquid_handler.connect(bench, layout: trough_and_plate)
  handler.move_to_well("trough", "A1")
  Serial.lag = 2s
  _ = tasks.all(
    () => handler.aspirate(50) catch Stopped(_) {},
    () => {
      _ = tasks.sleep(after)
      Serial.offset = knock
    },
  )

  handler
}

test "a knock during the lag stops the run" {
  handler = aspirate_with_knock(at(9, 0, 0), after: 1s)
  expect handler.stop?.cause
    == :off_target(OffTarget { axis: :x, target: at(20, 40, 3), actual: at(29, 40, 3) })
  expect handler.stop?.last_seen == at(29, 40, 3) and handler.steps_done == 1
}

test "that knock doesn't change where the transfer is recorded" {
  handler = aspirate_with_knock(at(9, 0, 0), after: 1s)
  expect handler.stop?.last_seen == at(29, 40, 3)
  expect Serial.transfers == [:aspirated(50, at(20, 40, 3))]
}

test "a knock that's within tolerance shows in the acknowledgement" {
  handler = aspirate_with_knock(at(0.1, 0, 0), after: 1s)
  expect handler.steps_done == 2
  expect handler.position() == at(20.1, 40, 3) and Serial.position() == at(20.1, 40, 3)
}

test "a knock after the lag is only noticed by the next command" {
  var handler = aspirate_with_knock(at(9, 0, 0), after: 3s)
  expect handler.steps_done == 2 and handler.position() == at(20, 40, 3)
  expect handler.dispense(50) fails Stopped { cause: :off_target(_), .. }
}

// The lag begins as the command reaches the handler, which takes 1 ms: the simulated handler's
// `one_way_ms`. So it ends at 2,001 ms, and a knock at just that moment may fall on either side.
test "a knock stops the run if it comes before the lag ends, even by a millisecond" {
  knocked_ms = each(1880..2030)
  handler = aspirate_with_knock(at(9, 0, 0), after: 1ms * knocked_ms)
  if knocked_ms != 2001 { expect (handler.stop is not none) == (knocked_ms < 2001) }
}

test "however late the tasks are resumed, a knock during the lag stops the run" {
  var handler = liquid_handler.connect(bench)
  handler.move_to(at(20, 40, 3))
  Serial.lag = 2s
  (start, after) = (Clock.monotonic(), each(1s, 1900ms, 1970ms, 1990ms))
  (_, knocked_at) = simulate(
    only: [],
    () => tasks.all(
      () => handler.aspirate(50) catch Stopped(_) {},
      () => {
        _ = tasks.sleep(after)
        Serial.offset = at(9, 0, 0)
        Clock.monotonic()
      },
    ),
  )

  // A held-up knock may come after the lag, but no acknowledgement is lost either way.
  expect handler.stop?.cause is none | some(:off_target(_))
  if knocked_at - start < 2s { expect handler.stop is not none }
}

fn fill_largest_plate() {
  var handler = liquid_handler.connect(bench, layout: layout_of([trough, largest_plate]))
  for well in well_names(largest_plate) {
    handler.move_to_well("trough", "A1")
    handler.aspirate(1)
    handler.move_to_well("plate", well)
    handler.dispense(1)
  }

  expect Serial.commands.size == 9985
  expect handler.well_volume("plate", "Z48") == 1 and handler.well_volume("trough", "A1") == 752
}

test "the largest plate is filled at a lag of 10 s, with no need to set a time limit" {
  Serial.lag = 10s
  fill_largest_plate()
}

test "and at a lag of 29 s, which is 80 hours in all, with the line that README.md gives" {
  set_time_limit(120s)
  Serial.lag = 29s
  fill_largest_plate()
}

test "a test may have 40 hours of lag before it needs that line" {
  Serial.lag = 1h
  var handler = liquid_handler.connect(bench, timeout: 2h)
  for _ in 1..40 { handler.move_to(at(0, 0, 5)) }
  expect Serial.commands.size == 40
}

// A test may wait 5 million times, and a read is three waits. So 40 hours allow one every 87 ms.
test "any wait takes few enough reads, and a timeout is still noticed within 100 ms" (
  lag_ms: u16,
  timeout_ms: u16,
) {
  timeout = 10ms + 1ms * Int(timeout_ms)
  var handler = liquid_handler.connect(bench, timeout: timeout)
  Serial.lag = 1ms * Int(lag_ms)
  is_dropped = each(false, true)
  if is_dropped { Serial.drop_acknowledgement() }

  (start, earlier_reads) = (Clock.monotonic(), Serial.read.calls.size)
  handler.move_to(at(0, 0, 5)) catch Stopped(_) {}
  waited = Clock.monotonic() - start
  expect Serial.read.calls.size - earlier_reads <= 5 + waited.ms() / 87

  if handler.stop is some(report) {
    expect report.cause == :no_acknowledgement(timeout) and timeout <= waited <= timeout + 100ms
    expect is_dropped or Serial.lag >= timeout
  } else {
    expect not is_dropped and Serial.lag <= waited <= timeout + 100ms
  }
}
