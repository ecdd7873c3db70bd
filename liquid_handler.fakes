// A simulated handler for your tests. A test that says `with liquid_handler` gets a new one, and
// reaches its fields and methods through the port's name, as in `Serial.lag = 2s`. Inside
// `simulate`, each read and write may also be lost, held up or failed.

import sim { Sim }
import ./protocol { Command, FrameReader, Message, Rejection, Reply, Request }

with Serial = replaceable(SimulatedHandler.new())

pub shared type SimulatedHandler {
  // How long each command takes, in simulated time. If a test's lag adds up to more than about 40
  // hours, begin it with `set_time_limit(120s)`.
  pub lag: Duration = 0s,

  // How far the arm is from where it was told to be. Set this to knock it out of place. A knock
  // shows in a command's acknowledgement if the line is read or written between it and the end of
  // the lag. A run that's waiting for that command always does so.
  pub offset: Position = origin,

  // What each move adds to `offset`.
  pub drift: Position = origin,

  pub capacity: Microliters = 1000,
  pub is_unplugged: Bool = false,

  // Every command that has arrived, including those that were rejected.
  pub readonly commands: List<Command> = [],

  // Where liquid was really drawn and dispensed, and how much is in the pipette now. The
  // protocol doesn't tell air from liquid, so both include air gaps.
  pub readonly transfers: List<Transfer> = [],
  pub readonly held: Microliters = 0,

  // The lowest that the tip has really been while X or Y moved.
  pub readonly lowest_travel: Millimeters? = none,

  commanded: Position,
  next_sequence: u32? = none,
  unacknowledged: Set<Int> = Set(),             // indexes in `commands`
  waypoints: Map<Int, List<Position>> = Map(),  // by index in `commands`
  inbox: FrameReader = FrameReader.new(),
  outbox: Deque<Output> = Deque(),
  last_look: Look = Look { at_ms: 0, offset: origin },
}

pub type Transfer = aspirated(Microliters, Position) | dispensed(Microliters, Position)

const origin = Position { x: 0, y: 0, z: 0 }

// `held` is what the pipette starts with.
pub fn SimulatedHandler.new(start: Position = origin, held: Microliters = 0) -> SimulatedHandler {
  SimulatedHandler { commanded: start, held }
}

// Returns where the arm really is.
pub fn SimulatedHandler.position(self) -> Position { shifted(@commanded, @offset) }

// Has the handler carry out a command but lose its acknowledgement. That's the next command, or the
// one that follows `after` more.
pub fn SimulatedHandler.drop_acknowledgement(edit self, after: Size = 0) {
  @unacknowledged.add(@commands.size + after)
}

// Has the arm pass through a position during a command, and send a position report from there.
// That's the next command, or the one that follows `after` more. If a move changes X or Y, its
// second command is the travel. The report has just that position, even if the arm is knocked.
pub fn SimulatedHandler.report_position(edit self, position: Position, after: Size = 0) {
  @waypoints.get_or_insert(@commands.size + after, []).push(position)
}

// Cycles the power. The arm stays where it is, but the handler forgets its session, and any frame
// that it had begun to receive.
pub fn SimulatedHandler.restart(edit self) {
  @next_sequence = none
  @inbox = FrameReader.new()
  @outbox = Deque()
}

// Puts any bytes on the line to the host, such as noise, after the replies that are already due.
pub fn SimulatedHandler.inject(edit self, bytes: [u8]) { @queue(:noise(copy bytes)) }

pub SimulatedHandler is Serial {
  fn open(self, _device: Path) -> Serial.open {
    if @is_unplugged { :failed("unplugged") } else { :opened }
  }

  fn write(edit self, bytes: [u8]) -> Serial.write {
    if @is_unplugged or sim.should_fail("write") { return :failed("unplugged") }

    @apply_knock()
    @inbox.push(bytes)
    while @inbox.next() is some(frame) {
      if Request.decode(frame) is some(request) { @answer(request) }
    }

    @take_look()
    :written
  }

  fn read(edit self) -> Serial.read {
    if @is_unplugged or sim.should_fail("read") { return :failed("unplugged") }

    @apply_knock()
    @take_look()
    wait_ms = @outbox.first().map(output => output.due_ms - Sim.now()) else Int.max_value()
    if wait_ms <= 0 and @outbox.pop_front() is some(output) { return :received(output.bytes()) }

    Sim.delay(quiet_ms(wait_ms))
    :received([])
  }
}

// The command takes effect at once. Only its last reply is held back by the lag.
fn SimulatedHandler.answer(edit self, request: Request) {
  Request { sequence, command } = request
  is_dropped = @unacknowledged.has(@commands.size)
  waypoints = @waypoints.swap_remove(@commands.size) else []
  @commands.push(command)
  if command != :hello and sequence != @next_sequence {
    @queue(reply(sequence, :rejected(:out_of_sequence)))
    return
  }

  @next_sequence = sequence +% 1
  @queue(reply(sequence, :position(@position())))
  for waypoint in waypoints {
    // The test chose this very position, perhaps to the micrometer, so a knock mustn't change it.
    @queue(reply(sequence, :position(waypoint)), ignores_knocks: true)
    if command is :move_xy(_, _) { @record_travel(waypoint.z) }
  }

  @carry_out(command) catch rejection {
    @queue(reply(sequence, :rejected(rejection)))
    return
  }

  if not is_dropped {
    @queue(reply(sequence, :acknowledged(@position())), delay: @lag)
  }
}

fn SimulatedHandler.carry_out(edit self, command: Command) fails Rejection {
  match command {
    :hello => {}
    :move_z(z) => @move(Position { ..@commanded, z })
    :move_xy(x, y) => {
      start_z = @position().z
      @move(Position { ..@commanded, x, y })
      @record_travel(min(start_z, @position().z))
    }
    :aspirate(volume) => {
      if @held + volume > @capacity { fail :pipette_full }
      @held += volume
      @transfers.push(:aspirated(volume, @position()))
    }
    :dispense(volume) => {
      if volume > @held { fail :pipette_empty }
      @held -= volume
      @transfers.push(:dispensed(volume, @position()))
    }
  }
}

fn SimulatedHandler.move(edit self, to: Position) {
  @commanded = to
  @offset = shifted(@offset, @drift)
}

fn SimulatedHandler.record_travel(edit self, z: Millimeters) {
  @lowest_travel = min(@lowest_travel else z, z)
}

fn shifted(position: Position, by: Position) -> Position {
  Position { x: position.x + by.x, y: position.y + by.y, z: position.z + by.z }
}

// What will reach the host at a time on the simulator's clock.
data Output { content: Content, due_ms: Int, ignores_knocks: Bool }

// A reply is only encoded as it's read, since a knock may change it until it's due.
type Content = noise(List<u8>) | reply(Reply)

fn reply(sequence: u32, message: Message) -> Content { :reply(Reply { sequence, message }) }

fn Output.bytes(take self) -> List<u8> {
  match take @content {
    :noise(bytes) => bytes
    :reply(reply) => copy reply.encode()[..]
  }
}

// A serial line keeps its bytes in order, so the delay begins once the earlier ones are out.
fn SimulatedHandler.queue(
  edit self,
  take content: Content,
  delay: Duration = 0s,
  ignores_knocks: Bool = false,
) {
  free_ms = max(Sim.now(), @outbox.last()?.due_ms else 0)
  @outbox.push_back(Output { content, due_ms: free_ms + delay.ms(), ignores_knocks })
}

// The simulator takes this long to bring a call to the handler, and as long again to bring its
// answer back, unless a test says otherwise.
const one_way_ms = 1
const between_reads_ms = 2 * one_way_ms

// This is under `Serial.read`'s time limit, so that a quiet read ends by itself. It's only just
// under, since each read counts toward the number of waits that a test may make.
const longest_read_ms = 90

// How long a read stays quiet if the next reply is that far off. It's timed so that a later read
// reaches the handler just as the reply is due.
fn quiet_ms(wait_ms: Int) -> Int {
  if wait_ms > longest_read_ms { return min(wait_ms / 2, longest_read_ms) }
  if wait_ms > between_reads_ms { wait_ms - between_reads_ms } else { wait_ms }
}

// When the handler last dealt with a read or a write, and the offset that this left.
data Look { at_ms: Int, offset: Position }

fn SimulatedHandler.take_look(edit self) { @last_look = Look { at_ms: Sim.now(), offset: @offset } }

// This is the whole rule for a knock: it moves the position in each reply that falls due after it.
//
// A test sets `offset` directly, so a knock is only found as a change since the last look. Drift
// never is, since a write takes its look after its commands. The knock came between that look and
// now, and is taken to have come now. That's exact for a run that's waiting, which has a read here
// just as each reply is due. But `simulate` may hold that read up, so there the knock is taken to
// have come just after the look, or one during the lag could be missed.
fn SimulatedHandler.apply_knock(edit self) {
  if @offset == @last_look.offset { return }

  earliest_ms = @last_look.at_ms + 1
  knocked_ms = if Sim.is_varied() { earliest_ms } else { max(earliest_ms, Sim.now()) }
  for edit output in @outbox {
    if output.due_ms < knocked_ms or output.ignores_knocks { continue }
    if edit output.content
        is :reply(Reply { message: :position(position) | :acknowledged(position), .. }) {
      position = knocked(position, @last_look.offset, @offset)
    }
  }
}

// Returns where an arm ends up if its offset changes.
fn knocked(position: Position, from: Position, to: Position) -> Position {
  Position {
    x: position.x - from.x + to.x,
    y: position.y - from.y + to.y,
    z: position.z - from.z + to.z,
  }
}
