// Drives a liquid handler over a serial line, one confirmed command at a time.
//
//     var handler = liquid_handler.connect(deck)
//     handler.move_to(Position { x: 20, y: 40, z: 10 })
//     handler.aspirate(50)

pub module

must only panic explicitly

import ./arm { Arm }
import ./deck
import ./link { Link, is_idle }
import ./report

pub type Millimeters = deck.Millimeters
pub type Microliters = deck.Microliters
pub type Position = deck.Position
pub type Axis = deck.Axis
pub type Deck = deck.Deck
pub type Stopped = report.Stopped

// The serial line to one handler. Your program provides it, as the demo does for a real device.
pub port Serial {
  // Your program calls this before it connects, since a package may not choose a device.
  open(device: Path) reads device, writes device within 5s -> opened | failed(Text)

  // Sends all of the bytes, in order.
  write(bytes: [u8]) within 5s -> written | failed(Text)

  // Returns the bytes that have arrived, and waits if there are none. Running out of time is
  // normal here, and mustn't lose any bytes: the package looks at its own deadline and asks again.
  read() within 100ms -> received(List<u8>) | failed(Text)
}

// A target was refused, and nothing was sent. The handler can still be used.
pub data OutsideDeck { target: Position, axis: Axis, min: Millimeters, max: Millimeters }

pub OutsideDeck is Shown {
  fn text(self) -> LogLine {
    "The target {@target} is outside the deck: {@axis} has to be from {@min} to {@max}."
  }
}

// Whatever is added later, it can reach the line only by way of an Arm's checks.
claim never uses Serial.write except [Link.transmit]
claim never uses Link.transmit except [Arm.connect, Arm.send]

pub type Step = move_to(Position) | aspirate(Microliters) | dispense(Microliters)

// One run on a handler. Once it has stopped, every call fails with the same report and sends
// nothing. To go on, see to the handler and connect again.
pub unique type Handler {
  pub readonly deck: Deck,
  pub readonly steps_done: Int = 0,  // the moves, aspirations and dispenses that were confirmed
  pub readonly stop: Stopped? = none,
  arm: Arm?,
}
  claim (@arm is none) == (@stop is not none)
  claim if @arm is some(arm) { arm.deck == @deck }
  claim every pub method {
    if old @stop is not none { @stop == old @stop and Serial.write never called }
  }

// Starts a run, and moves nothing. `timeout` is how long each command may take.
pub fn connect(deck: Deck, timeout: Duration = 30s) -> Handler fails Stopped
    uses Serial, Clock, Random {
  Handler { deck, arm: Arm.connect(deck, timeout) }
}

// Returns the last acknowledged position, or none once the run has stopped.
pub fn Handler.position(self) -> Position? { @arm?.acknowledged }

// Moves the tip to the target. If X or Y has to change, it goes up, across and then down.
pub fn Handler.move_to(edit self, target: Position) fails OutsideDeck | Stopped uses Serial, Clock {
  claim if not (old @deck).allows(target) { fails and Serial.write never called }
  claim if succeeds {
    @position() is some(actual) and @deck.is_on_target(target, actual)
  }

  @run([:move_to(target)])
}

// Draws liquid where the tip is.
pub fn Handler.aspirate(edit self, volume: Microliters) fails Stopped uses Serial, Clock {
  claim before Link.transmit(_, command) { command == :aspirate(volume) }
  claim Serial.write.calls.size <= 1
  claim if succeeds { Serial.write called }

  @perform(:aspirate(volume))
}

// Releases liquid where the tip is.
pub fn Handler.dispense(edit self, volume: Microliters) fails Stopped uses Serial, Clock {
  claim before Link.transmit(_, command) { command == :dispense(volume) }
  claim Serial.write.calls.size <= 1
  claim if succeeds { Serial.write called }

  @perform(:dispense(volume))
}

// Takes the steps in order. Every target is checked before the first step, so that a mistake near
// the end doesn't leave a plate half done.
pub fn Handler.run(edit self, steps: [Step]) fails OutsideDeck | Stopped uses Serial, Clock {
  spec is_safe = every step in steps { is_allowed(old @deck, step) }
  claim if not is_safe { fails and Serial.write never called }
  claim (fails OutsideDeck) == (old @stop is none and not is_safe)
  claim if fails OutsideDeck { @stop is none }
  claim if @position() is some(position) {
    is_idle() and is_latest_acknowledged(position, old @position())
  }

  if @stop is some(stopped) { fail stopped }
  for step in steps {
    if step is :move_to(target) { check_target(@deck, target) }
  }

  for step in steps {
    invariant is_idle()
    invariant @position() is some(position) and is_latest_acknowledged(position, old @position())

    @perform(step)
  }
}

fn Handler.perform(edit self, step: Step) fails Stopped {
  proved require is_allowed(@deck, step)

  // Any failure ends the run.
  claim fails == (@stop is not none)

  // What's sent is what was asked for, and liquid is never moved twice.
  claim before Link.transmit(_, command) {
    match step {
      :move_to(target) => command is :move_z(_) or command == :move_xy(target.x, target.y)
      :aspirate(volume) => command == :aspirate(volume)
      :dispense(volume) => command == :dispense(volume)
    }
  }

  claim if step is not :move_to(_) { Serial.write.calls.size <= 1 }
  claim if succeeds { Serial.write called }

  arm = @arm.take() else fail (@stop else panic("a run without an arm has stopped"))
  @arm = carry_out(arm, step) catch stopped {
    @stop = stopped
    fail stopped
  }

  @steps_done += 1
}

fn carry_out(take arm: Arm, step: Step) -> Arm fails Stopped {
  proved require is_allowed(arm.deck, step)

  match step {
    :move_to(target) => travel(arm, target)
    :aspirate(volume) => arm.send(:aspirate(volume)).confirm()
    :dispense(volume) => arm.send(:dispense(volume)).confirm()
  }
}

fn check_target(deck: Deck, target: Position) fails OutsideDeck {
  if deck.axis_outside(target) is some(axis) {
    fail OutsideDeck { target, axis, min: deck.min.along(axis), max: deck.max.along(axis) }
  }
}

fn travel(take start: Arm, target: Position) -> Arm fails Stopped {
  proved require start.deck.allows(target)

  var arm = start
  if target.x != arm.target.x or target.y != arm.target.y {
    // Z is sent even if the arm was last seen high enough, since it may have sunk while idle.
    height = arm.deck.travel_height(arm.target.z)
    arm = arm.send(:move_z(height)).confirm()
    arm = arm.send(:move_xy(target.x, target.y)).confirm()
  }

  arm.send(:move_z(target.z)).confirm()
}

spec fn is_allowed(deck: Deck, step: Step) -> Bool {
  if step is :move_to(target) { deck.allows(target) } else { true }
}

// `earlier` is the position that was last acknowledged before this call.
spec fn is_latest_acknowledged(position: Position, earlier: Position?) -> Bool {
  if Link.await_acknowledgement called {
    last Link.await_acknowledgement returned actual and actual == position
  } else {
    position == earlier
  }
}
