// What several files of tests share. The usual deck, labware and layout are in deck.tests,
// labware.tests and layout.tests.

import ../deck { bench }
import ../layout { Layout, trough_and_plate }
import ../liquid_handler { Handler, Serial, Site, Step }
import ../protocol { Reply, Request }

with liquid_handler

// Starts a run that soon gives up on a lost acknowledgement.
pub fn start(layout: Layout = trough_and_plate) -> Handler {
  liquid_handler.connect(bench, timeout: 200ms, layout: layout)
}

pub const in_trough = Site { piece: "trough", well: "A1" }

pub fn in_plate(well: Str) -> Site { Site { piece: "plate", well } }

// Takes a step by its own call, and not in a list.
pub fn call(edit handler: Handler, step: Step) {
  match step {
    :move_to(target) => handler.move_to(target)
    :move_to_well(piece, well) => handler.move_to_well(piece, well)
    :move_to_well_at(piece, well, height) => handler.move_to_well(piece, well, height)
    :aspirate(volume) => handler.aspirate(volume)
    :dispense(volume) => handler.dispense(volume)
    :air_gap(volume) => handler.air_gap(volume)
  }
}

// Takes a step by its own call, and returns the sentence that it fails with, if any.
pub fn refusal_sentence(edit handler: Handler, step: Step) -> Text? {
  call(edit handler, step) catch refusal { return "{refusal}" }
  none
}

// The next command is carried out, but the first reply to it is a hardware fault.
pub fn inject_hardware_fault() {
  latest = Serial.write.calls.last() else panic("a command was sent")
  Request { sequence, .. } = Request.decode(latest.args.bytes) else panic("it was a whole frame")
  fault = Reply { sequence: sequence +% 1, message: :rejected(:hardware_fault(17)) }
  Serial.inject(fault.encode())
}
