// The words that Handler's claims use for where the arm is, and for what may be sent from there.

part of liquid_handler

// What proved.stet claims of a whole run, for the commands of one call. It keeps that proof quick.
spec fn may_transmit(deck: Deck, command: Command) -> Bool {
  is_idle()
    and is_within_limits(deck, command)
    and if command is :move_xy(_, _) {
      last Link.await_acknowledgement returned actual and actual.z >= deck.safe_z
    }
    and if last Link.transmit(_, previous) returned _ and previous is :move_xy(x, y) {
      last Link.await_acknowledgement returned actual
        and x - deck.tolerance <= actual.x <= x + deck.tolerance
        and y - deck.tolerance <= actual.y <= y + deck.tolerance
        and actual.z >= deck.safe_z
    }
}

// The same for its claim on tolerance. `earlier` is the last acknowledgement before this call.
spec fn may_send(deck: Deck, earlier: Position?, arm: Arm) -> Bool {
  is_latest_acknowledged(arm.acknowledged, earlier)
    and deck.is_on_target(arm.target, arm.acknowledged)
}

// The same for its claim on liquid. `earlier` is the destination before this call.
spec fn may_transfer(deck: Deck, earlier: Position?, command: Command) -> Bool {
  if command is not :aspirate(_) | :dispense(_) {
    true
  } else if travel called {
    last travel(_, destination) returned _ and is_acknowledged_at(deck, destination)
  } else {
    earlier is some(destination)
      and (Link.await_acknowledgement never called or is_acknowledged_at(deck, destination))
  }
}

// A command that moves the arm, which was told to be at `from`, leaves it clear of every piece.
internal spec fn keeps_clear(
  layout: Layout?,
  deck: Deck,
  from: Position,
  command: Command,
) -> Bool {
  given = layout else return true
  every piece in given.pieces {
    match command {
      :move_z(z) => piece.is_clear(Position { ..from, z }, deck.tolerance)
      :move_xy(_, _) => from.z - deck.tolerance >= piece.top
      :hello | :aspirate(_) | :dispense(_) => true
    }
  }
}

internal spec fn Handler.layout(self) -> Layout? { @worktable?.layout.value }

// Nothing is under way, and the arm wasn't left partway through a move.
spec fn is_at_rest() -> Bool {
  is_idle() and not (last Link.transmit(_, command) returned _ and command is :move_xy(_, _))
}

spec fn is_acknowledged_at(deck: Deck, target: Position) -> Bool {
  last Link.await_acknowledgement returned actual and deck.is_on_target(target, actual)
}

// `earlier` is the position that was last acknowledged before this call.
spec fn is_latest_acknowledged(position: Position, earlier: Position?) -> Bool {
  if Link.await_acknowledgement called {
    last Link.await_acknowledgement returned actual and actual == position
  } else {
    position == earlier
  }
}

// Where the script has put the arm, if it has, and the run hasn't stopped.
internal spec fn Handler.destination(self) -> Position? {
  if @steps_done > 0 { @arm?.target } else { none }
}

// `earlier` is the destination before this call.
spec fn is_latest_destination(destination: Position?, earlier: Position?) -> Bool {
  if travel called {
    last travel(_, target) returned _ and destination == target
  } else {
    destination == earlier
  }
}
