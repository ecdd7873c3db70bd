// Tests that liquid is counted, and moves only where and when the layout has it to move.

import ../deck { Microliters, at, bench }
import ../labware { Opening, Piece, largest_plate, plate, trough, well_names }
import ../layout { Layout, layout_of, trough_and_plate }
import ../liquid_handler { Handler, Refused, Serial, SimulatedHandler, Site, Step, Stopped }
import ./helpers { in_plate, in_trough, inject_hardware_fault, refusal_sentence, start }

with liquid_handler

// Draws from the trough, and puts 50 µL into each well of row A.
fn row_list(drawn: Microliters) -> List<Step> {
  var steps: List<Step> = [:move_to_well("trough", "A1"), :aspirate(drawn)]
  for column in 1..=12 {
    steps.append([:move_to_well("plate", "A{column}"), :dispense(50)])
  }

  steps
}

test "a row is filled, and every volume is counted" {
  var handler = start()
  handler.run(row_list(600))
  expect handler.steps_done == 26
  expect Serial.transfers.first() == :aspirated(600, at(20, 40, 3))
  expect Serial.transfers.last() == :dispensed(50, at(213.38, 61.24, 4.5))
  expect handler.well_volume("trough", "A1") == 1400 and handler.pipette_volume() == 0
  for column in 1..=12 { expect handler.well_volume("plate", "A{column}") == 50 }
  expect handler.well_volume("plate", "B1") == 0
}

test "a list that would run dry is refused whole, and the run can go on" {
  var handler = start()
  expect handler.run(row_list(550)) fails Refused {
    step: 26,
    reason: :overdraws(:pipette, in_plate("A12"), 50, 0),
  }

  expect Serial.commands == [:hello]
  expect handler.well_volume("trough", "A1") == 2000 and handler.pipette_volume() == 0
  expect handler.run(row_list(600)) succeeds
}

test "one run's transfers draw a well down until it's empty, and the next is refused" {
  var handler = start(layout_of([Piece { ..plate, starting_volumes: [("A1", 200)] }]))
  for _ in 0..4 {
    handler.move_to_well("plate", "A1")
    handler.aspirate(50)
    handler.move_to_well("plate", "B3", height: 2)
    handler.dispense(50)
  }

  expect handler.well_volume("plate", "A1") == 0 and handler.well_volume("plate", "B3") == 200

  handler.move_to_well("plate", "A1")
  expect refusal_sentence(edit handler, :aspirate(50))
    == "The call was refused, because at well A1 of plate, it takes 50.000 µL from the well, which "
      + "holds 0.000 µL."
}

test "liquid moves only at a well, and only within what's held and what there's room for" {
  var handler = start()
  handler.move_to_well("trough", "A1")
  handler.aspirate(400)
  handler.move_to_well("plate", "A1")
  handler.dispense(300)
  expect handler.dispense(0.001) fails Refused {
    step: none,
    reason: :overfills(:well, in_plate("A1"), 0.001, 0),
  }

  handler.move_to(at(123.38, 61.24, 30))
  handler.dispense(100)
  expect handler.well_volume("plate", "A2") == 100
  expect handler.aspirate(10) fails Refused { step: none, reason: :above_well(in_plate("A2")) }

  handler.move_to(at(118.88, 61.24, 30))
  expect handler.dispense(0) fails Refused {
    step: none,
    reason: :not_at_well(Site { piece: "plate", well: none }),
  }

  handler.move_to(at(300, 200, 10))
  expect handler.dispense(0) fails Refused { step: none, reason: :not_at_well(none) }

  handler.move_to_well("plate", "A2")
  expect handler.aspirate(100.001) fails Refused {
    step: none,
    reason: :overdraws(:well, in_plate("A2"), 100.001, 100),
  }

  handler.aspirate(100)
  handler.move_to_well("trough", "A1")
  expect handler.aspirate(900.001) fails Refused {
    step: none,
    reason: :overfills(:pipette, in_trough, 900.001, 900),
  }

  handler.aspirate(900)

  expect handler.well_volume("trough", "A1") == 700 and handler.pipette_volume() == 1000
  expect handler.well_volume("plate", "A1") == 300 and handler.well_volume("plate", "A2") == 0
  expect Serial.transfers.size == 5 and Serial.held == 1000
}

test "the first step at fault is refused, and names the well if the pipette is at fault too" {
  var handler = start()
  expect handler.run([
    :move_to_well("plate", "A1"),
    :aspirate(1001),
    :move_to_well("plate", "I1"),
  ]) fails Refused { step: 2, reason: :overdraws(:well, in_plate("A1"), 1001, 0) }
  expect handler.run([:move_to_well("plate", "A1"), :dispense(301)]) fails Refused {
    step: 2,
    reason: :overfills(:well, in_plate("A1"), 301, 300),
  }

  expect Serial.commands == [:hello]
}

test "a list goes on from where the last confirmed move left the tip" {
  var handler = start()
  handler.move_to_well("trough", "A1")
  expect handler.run([:move_to_well("plate", "A1"), :dispense(1)]) fails Refused { step: 2, .. }
  handler.run([:aspirate(10)])
  expect handler.well_volume("trough", "A1") == 1990
}

test "the tip has to be the tolerance inside an opening, and below the top to aspirate" {
  var handler = start()
  handler.run([:move_to(at(116.68, 63.54, 14.349)), :aspirate(0)])
  handler.run([:move_to(at(116.68, 63.54, 14.35)), :dispense(0)])
  expect handler.aspirate(0) fails Refused { step: none, reason: :above_well(in_plate("A1")) }

  handler.move_to(each(at(116.681, 63.54, 30), at(116.68, 63.541, 30)))
  expect handler.dispense(0) fails Refused { step: none, reason: :not_at_well(in_plate("A1")) }
  expect handler.aspirate(0) fails Refused { step: none, reason: :not_at_well(in_plate("A1")) }
}

test "naming a well that's too narrow for the tolerance doesn't put the tip at it" {
  var handler = start(layout_of([Piece { ..plate, opening: Opening { x: 0.199, y: 4.8 } }]))
  handler.move_to_well("plate", "A1", height: 20)
  expect handler.dispense(0) fails Refused { step: none, reason: :not_at_well(in_plate("A1")) }
}

test "a run starts with the layout's volumes, which may be more than one command can move" {
  tank = Piece { ..trough, capacity: 5_000_000, starting_volumes: [("A01", 4_000_000)] }
  var handler = start(Layout { ..layout_of([tank]), pipette_starting_volume: 30 })
  expect handler.pipette_volume() == 30
  handler.run([:move_to_well("trough", "A1"), :aspirate(970)])
  expect handler.well_volume("trough", "A1") == 3_999_030 and handler.pipette_volume() == 1000
}

test "a pipette that starts with liquid can dispense it"
    with Serial = SimulatedHandler.new(held: 30) {
  var handler = start(Layout { ..trough_and_plate, pipette_starting_volume: 30 })
  handler.run([:move_to_well("plate", "A1"), :dispense(30)])
  expect handler.well_volume("plate", "A1") == 30 and Serial.held == 0
}

test "a well that isn't in the layout can't be read" {
  expect start().well_volume("plate", "I1") fails Refused {
    step: none,
    reason: :unknown_well("plate", "I1"),
  }

  plain = liquid_handler.connect(bench)
  expect plain.well_volume("plate", "A1") fails Refused {
    step: none,
    reason: :unknown_well("plate", "A1"),
  }

  expect plain.pipette_volume() is none
}

test "a lost dispense leaves its well and the pipette unknown, and the rest counted" {
  var handler = start()
  Serial.drop_acknowledgement(after: 15)
  expect handler.run(row_list(600)) fails Stopped { command: :dispense(50), .. }
  expect handler.steps_done == 7
  expect handler.well_volume("trough", "A1") == 1400
  expect handler.well_volume("plate", "A1") == 50 and handler.well_volume("plate", "A2") == 50
  expect handler.well_volume("plate", "A4") == 0
  expect handler.well_volume("plate", "A03") is none and handler.pipette_volume() is none
}

test "a stop in a move leaves every volume known" {
  var handler = start()
  Serial.drop_acknowledgement(after: each(12..15))
  expect handler.run(row_list(600)) fails Stopped { .. }
  expect handler.steps_done == 6
  expect handler.well_volume("plate", "A2") == 50 and handler.well_volume("plate", "A3") == 0
  expect handler.pipette_volume() == 500
}

test "an aspiration that the handler rejects has moved nothing" {
  var handler = start()
  Serial.capacity = 500
  expect handler.run(row_list(600)) fails Stopped { cause: :rejected(:pipette_full), .. }
  expect handler.well_volume("trough", "A1") == 2000 and handler.pipette_volume() == 0
}

test "nor has a dispense that it rejects, for an empty pipette or after a restart" {
  var handler = start(Layout { ..trough_and_plate, pipette_starting_volume: 30 })
  handler.move_to_well("plate", "A1")
  if each(true, false) { Serial.restart() }
  expect handler.dispense(30) fails Stopped { cause: :rejected(_), .. }
  expect handler.well_volume("plate", "A1") == 0 and handler.pipette_volume() == 30
}

type Mishap = knocked | unplugged | hardware_fault

test "any other stop on an aspiration, even of nothing, leaves its volumes unknown" {
  var handler = start()
  handler.move_to_well("trough", "A1")
  match each(Mishap.all) {
    :knocked => Serial.offset = at(1, 0, 0)
    :unplugged => Serial.is_unplugged = true
    :hardware_fault => inject_hardware_fault()
  }

  expect handler.aspirate(each(0, 50)) fails Stopped { .. }
  expect handler.well_volume("trough", "A1") is none and handler.pipette_volume() is none
  expect handler.well_volume("plate", "A1") == 0

  // The report comes before any refusal.
  expect handler.aspirate(5000) fails Stopped { .. }
  expect handler.dispense(5000) fails Stopped { .. }
}

test "every well of the largest plate is filled" {
  wells = well_names(largest_plate)
  var steps = List<Step>()
  for well in wells {
    steps.append([
      :move_to_well("trough", "A1"),
      :aspirate(1),
      :move_to_well("plate", well),
      :dispense(1),
    ])
  }

  var handler = start(layout_of([trough, largest_plate]))
  handler.run(steps)
  expect Serial.transfers.last() == :dispensed(1, at(216.75, 114.12, 4.5))
  expect handler.well_volume("trough", "A1") == 2000 - 26 * 48
  for well in wells { expect handler.well_volume("plate", well) == 1 }
}
