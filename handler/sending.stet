// Turns an action into commands, sends them, and counts the action once they're confirmed.

part of liquid_handler

fn Handler.use_pipette(edit self, action: Action) fails NoMoveYet | Refused | Stopped {
  proved require action is not :move_to(_)

  @check_not_stopped()
  @check_has_moved()
  check_layout_allows(@worktable, action)
  @perform(action)
}

fn Handler.perform(edit self, action: Action) fails Stopped {
  proved require is_allowed(@deck, action)
  proved require action is :move_to(_) or @steps_done > 0
  proved require @layout_allows(action)

  claim before Link.transmit(_, command) { may_transmit(old @deck, command) }
  claim before Arm.send(arm, _) { may_send(old @deck, old @position(), arm) }
  claim before Link.transmit(_, command) {
    may_transfer(old @deck, (old self).destination(), command)
  }

  claim before Arm.send(arm, command) {
    keeps_clear((old self).layout(), old @deck, arm.target, command)
  }

  claim @deck == old @deck

  // Any failure ends the run.
  claim fails == (@stop is not none)
  claim if @stop is some(report) {
    fails report and (old @stop is not none or is_from_command(report))
  }

  // The report names the last command, and gives the counted air and any that it may have drawn.
  claim if old @stop is none and @stop is some(report) {
    report.command == (old self).commands_for(action).get(Link.transmit.calls.size - 1)
      and report.air
        == (old self).counted_air()
          + if action is :air_gap(volume) and @is_in_doubt() { volume } else { 0 }
  }

  // What's sent is what was asked for, and liquid is never moved twice.
  claim before Link.transmit(_, command) {
    match action {
      :move_to(target) => command is :move_z(_) or command == :move_xy(target.x, target.y)
      :aspirate(volume) => command == :aspirate(volume)
      :dispense(volume) => command == dispense_of(old @worktable, volume)
      :air_gap(volume) => command is :move_z(_) or command == :aspirate(volume)
    }
  }

  claim before Link.transmit(_, command) {
    if action is :air_gap(_) and command is :aspirate(_) {
      last Link.await_acknowledgement returned actual and actual.z >= old @deck.safe_z
    }
  }

  claim if action is :aspirate(_) | :dispense(_) { Serial.write.calls.size <= 1 }
  claim if succeeds { Serial.write called }

  // The action's commands go out once each and in order. Success means that all were acknowledged.
  claim before Link.transmit(_, command) {
    command == (old self).commands_for(action).get(Link.transmit.calls.size)
  }

  claim if succeeds {
    Link.transmit.calls.size == (old self).commands_for(action).size and is_at_rest()
  }

  claim if succeeds {
    @arm?.target == match action {
      :move_to(target) => target
      :air_gap(_) => (old @arm?.target).map(from => @deck.lifted(from))
      :aspirate(_) | :dispense(_) => old @arm?.target
    }
  }

  claim if succeeds {
    is_latest_destination(@destination(), (old self).destination())
  }

  claim @steps_done == old @steps_done + if succeeds { 1 } else { 0 }
  claim if succeeds {
    last Link.await_acknowledgement returned actual and @position() == actual
  }

  // An action is counted in the volumes once it's confirmed, and not otherwise.
  claim if succeeds {
    @has_counted(old @worktable, [action])
  } else {
    identical(@worktable, old @worktable)
  }

  claim @total() == (old self).total()

  arm = @arm.take() else fail (@stop else panic("a run without an arm has stopped"))
  @arm = carry_out(arm, action, @worktable) catch stopped {
    report = Stopped { ..stopped, air: most_air(@worktable, action, stopped) }
    @stop = report
    fail report
  }

  @steps_done += 1
  if edit @worktable is some(table) { table.record(action) }
}

fn carry_out(take arm: Arm, action: Action, worktable: Worktable?) -> Arm fails Stopped {
  proved require is_allowed(arm.deck, action)
  proved require action is :move_to(_) or arm.deck.allows(arm.target)
  proved require if worktable is some(table) { table.allows(action) }

  match action {
    :move_to(target) => travel(arm, target)
    :aspirate(volume) => arm.send(:aspirate(volume)).confirm()
    :dispense(liquid) => arm.send(dispense_command(worktable, liquid)).confirm()
    :air_gap(volume) => {
      above = arm.deck.lifted(arm.target)
      travel(arm, above).send(:aspirate(volume)).confirm()
    }
  }
}

fn travel(take start: Arm, target: Position) -> Arm fails Stopped {
  proved require start.deck.allows(target)

  var arm = start
  if target.x != arm.target.x or target.y != arm.target.y {
    // Z is sent even if the arm was last seen high enough, since it may have sunk while idle.
    height = arm.deck.travel_height(arm.target.z)
    arm = arm.send(:move_z(height)).confirm()
    arm = arm.send(:move_xy(target.x, target.y)).confirm()
  }

  arm.send(:move_z(target.z)).confirm()
}

// The handler can't tell air from liquid, so it's told to dispense both.
fn dispense_command(worktable: Worktable?, liquid: Microliters) -> Command {
  proved require if worktable is some(table) { table.allows(:dispense(liquid)) }

  claim result == dispense_of(worktable, liquid)

  :dispense(liquid + (worktable?.air_pushed_by(liquid) else 0))
}

// Returns the most air that the tip may hold if the run stops in this action. A dispense that
// wasn't confirmed may have pushed none out.
fn most_air(worktable: Worktable?, action: Action, stopped: Stopped) -> Volume {
  proved require if worktable is some(table) { table.allows(action) }

  table = worktable else return 0
  drawn = if action is :air_gap(volume) and stopped.may_have_moved_liquid() { volume } else { 0 }
  table.air_in_tip() + drawn
}

// What `aspirate`, `dispense` and `air_gap` all claim. `earlier` is the run before the call, and
// the last three say how the call ended.
spec fn Handler.has_used_pipette(
  self,
  earlier: Handler,
  action: Action,
  is_done: Bool,
  is_too_early: Bool,
  is_refused: Bool,
) -> Bool {
  was_running = earlier.stop is none
  is_refused_when_due = is_too_early == (was_running and earlier.steps_done == 0)
    and is_refused == (was_running and earlier.steps_done > 0 and not earlier.layout_allows(action))
    and if is_too_early { Serial.write never called }

  is_sent_once = if action is :air_gap(_) {
    not is_done or Link.transmit.calls.size == 2
  } else {
    Serial.write.calls.size <= 1 and if is_done { Serial.write called }
  }

  is_counted = @steps_done == earlier.steps_done + (if is_done { 1 } else { 0 })
    and @has_counted(earlier.worktable, if is_done { [action] } else { [] })

  is_refused_when_due and is_sent_once and is_counted
}

// The commands that an action takes, from wherever the arm was last told to be.
spec fn Handler.commands_for(self, action: Action) -> [Command] {
  from = @arm?.target else return []
  match action {
    :move_to(to) if to.x == from.x and to.y == from.y => [:move_z(to.z)]
    :move_to(to) => [:move_z(@deck.travel_height(from.z)), :move_xy(to.x, to.y), :move_z(to.z)]
    :aspirate(volume) => [:aspirate(volume)]
    :dispense(liquid) => if dispense_of(@worktable, liquid) is some(command) {
      [command]
    } else {
      []
    }
    :air_gap(volume) => [:move_z(@deck.travel_height(from.z)), :aspirate(volume)]
  }
}

// The command for that much liquid and the air that it pushes out, if a frame can hold them.
spec fn dispense_of(worktable: Worktable?, liquid: Microliters) -> Command? {
  table = worktable else return :dispense(liquid)
  nanoliters = liquid.units + table.air_pushed_after([], liquid)
  if 0 <= nanoliters <= field_limit { :dispense(Microliters.units(nanoliters)) } else { none }
}

// The report is a command's own, apart from its air, which an Arm knows nothing of.
spec fn is_from_command(report: Stopped) -> Bool {
  (any Arm.send(_, _) failed own { report == Stopped { ..own, air: report.air } })
    or any Sent.confirm(_) failed own { report == Stopped { ..own, air: report.air } }
}
