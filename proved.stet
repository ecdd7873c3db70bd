// States the safety rules for a whole run, in terms of what's sent and what's acknowledged, and
// what a handler makes of the hello that starts one. This file is only here for its proofs, and
// importers can't see it.

import ./arm { Arm, is_within_limits }
import ./deck { Deck, Microliters, Millimeters, Position }
import ./link { Link, is_idle }
import ./liquid_handler { Layout, Step, keeps_clear }
import ./protocol { FrameReader, Request, frame_size }

pub type Call =
  | move_to(Position)
  | move_to_well(Text, Text, Millimeters)
  | aspirate(Microliters)
  | dispense(Microliters)
  | air_gap(Microliters)
  | run(List<Step>)

// Stands for any script, even one that ignores its failures and carries on. The line may answer
// anything at all.
pub fn any_script(deck: Deck, timeout: Duration, layout: Layout?, calls: [Call]) {
  // X and Y move only if the last acknowledged Z is at or above the safe height.
  claim before Link.transmit(_, command) {
    if command is :move_xy(_, _) {
      last Link.await_acknowledgement returned actual and actual.z >= deck.safe_z
    }
  }

  // One command is under way at a time, and nothing follows one that wasn't acknowledged.
  claim before Link.transmit(_, _) { is_idle() }

  // A command is sent only if the last acknowledged position is within tolerance of the target.
  claim before Arm.send(arm, _) {
    last Link.await_acknowledgement returned actual and deck.is_on_target(arm.target, actual)
  }

  // After travel, the run goes on only if the arm is over the right spot and hasn't sunk on the
  // way.
  claim before Link.transmit(_, _) {
    if last Link.transmit(_, previous) returned _ and previous is :move_xy(x, y) {
      last Link.await_acknowledgement returned actual
        and x - deck.tolerance <= actual.x <= x + deck.tolerance
        and y - deck.tolerance <= actual.y <= y + deck.tolerance
        and actual.z >= deck.safe_z
    }
  }

  // Liquid moves only where the script's latest move asked for, and only once that has succeeded.
  // An air gap's lift counts as a move.
  claim before Link.transmit(_, command) {
    if command is :aspirate(_) | :dispense(_) { is_at_destination(deck) }
  }

  // The arm is never told to go outside the deck.
  claim before Link.transmit(_, command) { is_within_limits(deck, command) }

  // Nor into labware. `clear_means_no_hit` says that this allows for a whole tolerance.
  claim before Arm.send(arm, command) { keeps_clear(layout, deck, arm.target, command) }

  var handler = liquid_handler.connect(deck, timeout, layout)
  for call in calls {
    invariant identical(handler.layout(), layout)
    invariant if handler.stop is none {
      not (last Link.transmit(_, previous) returned _ and previous is :move_xy(_, _))
    }

    invariant if handler.position() is some(position) {
      last Link.await_acknowledgement returned actual and actual == position and is_idle()
    }

    invariant if handler.destination() is some(destination) {
      last liquid_handler.travel(_, target) returned _
        and target == destination
        and is_at_destination(deck)
    }

    match call {
      :move_to(target) => handler.move_to(target) catch _ {}
      :move_to_well(piece, well, height) => handler.move_to_well(piece, well, height) catch _ {}
      :aspirate(volume) => handler.aspirate(volume) catch _ {}
      :dispense(volume) => handler.dispense(volume) catch _ {}
      :air_gap(volume) => handler.air_gap(volume) catch _ {}
      :run(steps) => handler.run(steps) catch _ {}
    }
  }
}

spec fn is_at_destination(deck: Deck) -> Bool {
  last liquid_handler.travel(_, destination) returned _
    and last Link.await_acknowledgement returned actual
    and deck.is_on_target(destination, actual)
}

// Stands for a handler that gets a hello after anything at all, such as a command that was cut
// short. Returns the first command that it then finds.
pub fn hello_after(leftovers: [u8], sequence: u32) -> Request? {
  claim result == Request { sequence, command: :hello }

  first_command(leftovers, Request { sequence, command: :hello }.encode())
}

// The same for any one byte of a hello, since the line may lose some of those too. The bytes that
// came before it are among the leftovers.
pub fn hello_byte_after(leftovers: [u8], sequence: u32, at: Int) -> Request? {
  require 0 <= at < frame_size

  claim if result is some(request) { request.command == :hello }

  first_command(leftovers, [Request { sequence, command: :hello }.encode()[at]])
}

// The handler has dealt with the whole frames among the leftovers by the time that more arrives.
fn first_command(leftovers: [u8], arrived: [u8]) -> Request? {
  var inbox = FrameReader.new()
  inbox.push(leftovers)
  while inbox.next() is not none {}

  inbox.push(arrived)
  Request.decode(try inbox.next())
}
