// Guards every command that goes to the handler.
//
// An Arm stands for a handler that's at rest where it should be. Sending a command uses the Arm up,
// and only an acknowledgement within tolerance gives it back. So there's nothing to send the next
// command with while one is under way, or after one has gone wrong.

import tasks
import ./deck { Deck, Millimeters, Position }
import ./link { Link, is_idle, message_in }
import ./protocol { Command, FrameReader }
import ./report { Cause, OffTarget, Stopped }

pub unique type Arm {
  pub readonly deck: Deck,

  // Where the commands so far have told the arm to be. It's never taken from an acknowledgement of
  // a move, or small errors could add up unnoticed.
  pub readonly target: Position,
  pub readonly acknowledged: Position,
  link: Link,
}
  claim @deck.is_on_target(@target, @acknowledged)
  claim is_clear_to_travel(@deck, @target)

// A command that's under way, which has to be confirmed or aborted.
pub unique type Sent {
  pub readonly deck: Deck,
  pub readonly target: Position,
  command: Command,
  link: Link,
} must finish
  claim is_clear_to_travel(@deck, @target)

// Starts a session. Wherever the arm is found counts as its first target, unless its first move
// would lower it beside the deck.
pub fn Arm.connect(deck: Deck, timeout: Duration) -> Arm fails Stopped {
  claim before Link.transmit(_, command) { command == :hello }
  claim Link.transmit.calls.size == 1
  claim if succeeds {
    is_idle()
      and last Link.await_acknowledgement returned result.acknowledged
      and result.target == result.acknowledged
      and result.deck == deck
  }

  claim succeeds
    == any Link.await_acknowledgement(_) returned found { is_clear_to_travel(deck, found) }
  claim if fails Stopped(report) {
    report.command == :hello
      and if last Link.await_acknowledgement returned found {
        report.cause == :above_and_outside(found)
      } else {
        Link.transmit failed report.cause or Link.await_acknowledgement failed report.cause
      }
  }

  claim before Link.await_acknowledgement(link) { link.timeout == timeout }
  claim if succeeds { result.link.timeout == timeout }

  var link = Link.new(timeout)
  position = {
    link.transmit(:hello)
    link.await_acknowledgement()
  } catch cause {
    fail Stopped { command: :hello, cause, last_seen: link.last_seen }
  }

  if deck.is_above_and_outside(position) {
    fail Stopped { command: :hello, cause: :above_and_outside(position), last_seen: position }
  }

  Arm { deck, target: position, acknowledged: position, link }
}

pub fn Arm.send(take self, command: Command) -> Sent fails Stopped {
  proved require if command is :move_xy(_, _) { @acknowledged.z >= @deck.safe_z }
  proved require is_within_limits(@deck, command)

  // Nothing is known to be clear beside the deck, so the arm is never lowered there.
  proved require if command is :move_z(z) and z < @target.z - @deck.tolerance {
    @deck.is_under(@target)
  }

  claim before Link.transmit(_, transmitted) { transmitted == command }
  claim Link.transmit.calls.size == 1
  claim if succeeds { result.deck == old @deck and result.command == command }
  claim fails == Link.transmit failed
  claim if fails Stopped(report) {
    report.command == command and Link.transmit failed report.cause
  }

  // A move changes the target on its own axes, and the others have to stay where they were.
  claim if succeeds {
    result.target.x == (if command is :move_xy(x, _) { x } else { old @target.x })
      and result.target.y == (if command is :move_xy(_, y) { y } else { old @target.y })
      and result.target.z == (if command is :move_z(z) { z } else { old @target.z })
  }

  // The session goes on, with its numbers and its timeout.
  claim before Link.transmit(used, _) { identical(used, old @link) }
  claim every Link.transmit(used, _) returned _ { succeeds and identical(result.link, used) }
  claim if fails Stopped(report) { report.last_seen == old @link.last_seen }

  // Without this, a caller's `backoff.retry` would take a stopped script to have done nothing, and
  // run it again. A hello isn't marked, so that connecting can still be retried.
  tasks.mark_side_effect()

  Arm { deck, target, link, .. } = take self
  var sent = Sent { deck, target: target_after(target, command), command, link }
  sent.link.transmit(command) catch cause { fail sent.abort(cause) }
  sent
}

// Waits for the acknowledgement, and aborts unless the arm has arrived without traveling low.
pub fn Sent.confirm(take self) -> Arm fails Stopped {
  claim if succeeds { result.deck == old @deck and result.target == old @target }
  claim if succeeds { last Link.await_acknowledgement returned result.acknowledged }
  claim Link.await_acknowledgement.calls.size == 1
  claim succeeds
    == any Link.await_acknowledgement(_) returned actual {
      (old @deck).is_on_target(old @target, actual)
    }

  // No Arm comes back from travel during which the handler said that it was below the safe height.
  claim every FrameReader.next(_) returned frame {
    if old @command is :move_xy(_, _)
        and message_in(frame, old @link.sequence) is some(:position(passing))
        and passing.z < old @deck.safe_z {
      fails Stopped(report) and report.cause == :low_travel(passing)
    }
  }

  // No other height, and no other command, is taken for low travel.
  claim if fails Stopped(report) and report.cause is :low_travel(passing) {
    old @command is :move_xy(_, _) and passing.z < old @deck.safe_z
  }

  // The report names the command, and what really went wrong.
  claim if fails Stopped(report) {
    report.command == old @command
      and if report.cause is :off_target(miss) {
        last Link.await_acknowledgement returned miss.actual
          and miss.target == old @target
          and miss.axis == (old @deck).axis_off_target(miss.target, miss.actual)
          and report.last_seen == miss.actual
      } else {
        Link.await_acknowledgement failed report.cause
      }
  }

  // The session goes on, with its numbers, its timeout and whatever it has heard.
  claim before Link.await_acknowledgement(used) { identical(used, old @link) }
  claim every Link.await_acknowledgement(used) returned _ { fails or identical(result.link, used) }
  claim every Link.await_acknowledgement(used) failed _ {
    fails Stopped(report) and report.last_seen == used.last_seen
  }

  var sent = self
  safe_z: Millimeters? = if sent.command is :move_xy(_, _) { sent.deck.safe_z } else { none }
  actual = sent.link.await_acknowledgement(safe_z) catch cause { fail sent.abort(cause) }
  if sent.deck.axis_off_target(sent.target, actual) is some(axis) {
    miss = OffTarget { axis, target: sent.target, actual }
    fail sent.abort(:off_target(miss))
  }

  Sent { deck, target, link, .. } = take sent
  Arm { deck, target, acknowledged: actual, link }
}

// Gives up on the command, and on the session with it.
fn Sent.abort(take self, take cause: Cause) -> Stopped {
  Sent { command, link, .. } = take self
  Stopped { command, cause, last_seen: link.last_seen }
}

fn target_after(target: Position, command: Command) -> Position {
  match command {
    :move_z(z) => Position { ..target, z }
    :move_xy(x, y) => Position { ..target, x, y }
    :hello | :aspirate(_) | :dispense(_) => target
  }
}

// The arm is over the deck, or can reach the travel height without being lowered.
spec fn is_clear_to_travel(deck: Deck, position: Position) -> Bool {
  deck.is_under(position) or position.z <= deck.max.z + deck.tolerance
}

pub spec fn is_within_limits(deck: Deck, command: Command) -> Bool {
  match command {
    :move_z(z) => deck.min.z <= z <= deck.max.z
    :move_xy(x, y) => deck.min.x <= x <= deck.max.x and deck.min.y <= y <= deck.max.y
    :hello | :aspirate(_) | :dispense(_) => true
  }
}
