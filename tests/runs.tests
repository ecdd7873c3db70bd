// Tests whole runs from outside, and judges them by what went over the line and by what the
// simulated arm really did.

import tasks
import ../deck { Millimeters, at, bench }
import ../liquid_handler { Serial, Step, Transfer }
import ../protocol { Command, FrameReader, Reply, Request }

with liquid_handler

// Replays the line's traffic so far, and checks each command against the spec's rules. It shares
// only the frame format with the package.
fn check_traffic() {
  var traffic = Serial.write.calls.map(call => (call.start_index, call.args.bytes))
  for call in Serial.read.calls {
    if call.result is some(:received(bytes)) { traffic.push((call.start_index, bytes)) }
  }

  // A run begins when its hello is acknowledged. Until then, a script still has the earlier one.
  var reader = FrameReader.new(), hello: u32? = none, awaited: u32? = none
  var goal = at(0, 0, 0), acknowledged = at(0, 0, 0)
  var is_traveling = false, has_traveled_low = false
  for (_, bytes) in traffic.sorted_by(entry => entry.0) {
    if Request.decode(bytes) is some(request) {
      hello = if request.command == :hello { request.sequence } else { none }
      if hello is not none { continue }

      expect awaited is none and not has_traveled_low
      expect (acknowledged.x - goal.x).abs() <= 0.1
      expect (acknowledged.y - goal.y).abs() <= 0.1
      expect (acknowledged.z - goal.z).abs() <= 0.1
      if request.command is :move_xy(x, y) {
        expect acknowledged.z >= 80 and 0 <= x <= 400 and 0 <= y <= 300
        goal = at(x, y, goal.z)
      } else if request.command is :move_z(z) {
        expect 0 <= z <= 120
        goal = at(goal.x, goal.y, z)
      }

      awaited = request.sequence
      is_traveling = request.command is :move_xy(_, _)
      continue
    }

    reader.push(bytes)
    while reader.next() is some(frame) {
      Reply { sequence, message } = Reply.decode(frame) else continue
      if is_traveling and sequence == awaited and message is :position(passing) and passing.z < 80 {
        has_traveled_low = true
      }

      :acknowledged(position) = message else continue
      if sequence != (hello else awaited) { continue }
      if hello is not none { (goal, has_traveled_low) = (position, false) }
      (acknowledged, hello, awaited) = (position, none, none)
    }
  }
}

// With few values, moves often share X and Y, and errors often land on the edge of the tolerance.
table Across | mm: Millimeters {
  edge       | 0
  middle     | 150
  far_edge   | 300
  outside    | 400.001
}

table Height | mm: Millimeters {
  floor      | 0
  just_low   | 79.999
  safe       | 80
  top        | 120
  above      | 121
}

table Slip | mm: Millimeters {
  still    | 0
  up       | 0.05
  down     | -0.1
  too_far  | -0.101
}

type Event =
  | move(Across, Across, Height)
  | aspirate
  | dispense
  | knock(Slip, Slip, Slip)
  | drift(Slip, Slip, Slip)
  | lag(is_too_long: Bool)
  | drop_acknowledgement(Bool)
  | report(Height, is_later: Bool)
  | noise(List<u8>)
  | reconnect

test "the rules hold for a script that ignores every failure" (events: List<Event>) {
  var handler = liquid_handler.connect(bench, timeout: 200ms)
  for event in events {
    match event {
      :move(x, y, z) => handler.move_to(at(x.mm, y.mm, z.mm)) catch _ {}
      :aspirate => handler.aspirate(400) catch _ {}
      :dispense => handler.dispense(100) catch _ {}
      :knock(x, y, z) => Serial.offset = at(x.mm, y.mm, z.mm)
      :drift(x, y, z) => Serial.drift = at(x.mm, y.mm, z.mm)
      :lag(is_too_long) => Serial.lag = if is_too_long { 300ms } else { 100ms }
      :drop_acknowledgement(is_later) =>
        Serial.drop_acknowledgement(after: if is_later { 1 } else { 0 })
      :report(z, is_later) =>
        Serial.report_position(at(1, 2, z.mm), after: if is_later { 1 } else { 0 })
      :noise(bytes) => Serial.inject(bytes)
      :reconnect => handler = liquid_handler.connect(bench, timeout: 200ms) catch _ { continue }
    }
  }

  check_traffic()
}

test "a sound handler reaches every target that's on the deck" (
  targets: List<(Across, Across, Height)>,
) {
  var handler = liquid_handler.connect(bench), expected = at(0, 0, 0)
  for (x, y, z) in targets {
    target = at(x.mm, y.mm, z.mm)
    if x == :outside or y == :outside or z == :above {
      expect handler.move_to(target) fails liquid_handler.OutsideDeck { .. }
    } else {
      handler.move_to(target)
      expected = target
    }

    expect Serial.position() == expected
  }

  expect Serial.lowest_travel is none or (Serial.lowest_travel is some(z) and z >= 80)
  check_traffic()
}

fn transfer_steps(x: Millimeters) -> List<Step> {
  [:move_to(at(x, 40, 10)), :aspirate(50), :move_to(at(x, 60, 12)), :dispense(50)]
}

fn transfers_at(x: Millimeters) -> List<Transfer> {
  [:aspirated(50, at(x, 40, 10)), :dispensed(50, at(x, 60, 12))]
}

// Returns whether the run finished.
fn try_transfer(x: Millimeters) -> Bool {
  var handler = liquid_handler.connect(bench, timeout: 1s) catch _ { return false }
  handler.run(transfer_steps(x)) catch _ { return false }
  true
}

test "whatever the line loses or delays, liquid is moved at most once, and in the right place" {
  is_finished = simulate(() => try_transfer(20))

  expect transfers_at(20).starts_with(Serial.transfers)
  if is_finished { expect Serial.transfers == transfers_at(20) }
  if Serial.lowest_travel is some(z) { expect z >= 80 }
}

// Sharing a line is a mistake, but it mustn't crash the arm.
test "two runs at once on one line never travel low, or move liquid in the wrong place" {
  Serial.lag = 10ms
  head_start = 15ms * each(0..10)
  finished = simulate(only: [], () => tasks.map_index(2, run => {
    _ = tasks.sleep(head_start * run)
    try_transfer(if run == 0 { 20 } else { 30 })
  }))

  if Serial.lowest_travel is some(z) { expect z >= 80 }
  for run, x in [Millimeters(20), 30] {
    done = Serial.transfers.filter(transfer => transfers_at(x).has(transfer))
    expect transfers_at(x).starts_with(done)
    if finished[run] { expect done == transfers_at(x) }
  }

  expect Serial.transfers.all(transfer => (transfers_at(20) + transfers_at(30)).has(transfer))
}

test "a run that was taken over can't move the arm" {
  var earlier = liquid_handler.connect(bench)
  earlier.move_to(at(20, 40, 100))
  var later = liquid_handler.connect(bench)
  later.move_to(at(20, 40, 5))

  expect earlier.move_to(at(200, 40, 100)) fails liquid_handler.Stopped {
    cause: :rejected(:out_of_sequence),
    ..,
  }

  expect Serial.position() == at(20, 40, 5)
}

test "a 1,536-well plate is filled, well by well" {
  var steps = List<Step>(), wells = List<Transfer>()
  for index in 0..1536 {
    well = at(100 + Millimeters(2.25) * (index % 48), 50 + Millimeters(2.25) * (index / 48), 8)
    steps.append([:move_to(at(20, 40, 10)), :aspirate(5), :move_to(well), :dispense(5)])
    wells.push(:dispensed(5, well))
  }

  var handler = liquid_handler.connect(bench)
  handler.run(steps)
  expect Serial.transfers.filter(transfer => transfer is :dispensed(_, _)) == wells
}
