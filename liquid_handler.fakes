// A simulated handler for your tests. A test that says `with liquid_handler` gets a new one, and
// reaches its fields and methods through the port's name, as in `Serial.lag = 2s`. Inside
// `simulate`, each read and write may also be lost, held up or failed.

import sim { Sim }
import ./protocol { Command, FrameReader, Message, Rejection, Reply, Request }

with Serial = replaceable(SimulatedHandler.new())

pub shared type SimulatedHandler {
  // How long each command takes, in simulated time. If a test's lag adds up to more than about 40
  // hours, begin it with `set_time_limit(120s)`.
  pub lag: Duration = 0s,

  // How far the arm is from where it was told to be. Set this to knock it out of place. A knock
  // shows in a command's acknowledgement if the line is read or written between it and the end of
  // the lag. A run that's waiting for that command always does so.
  pub offset: Position = origin,

  // What each move adds to `offset`.
  pub drift: Position = origin,

  pub capacity: Microliters = 1000,
  pub is_unplugged: Bool = false,

  // Every command that has arrived, including those that were rejected.
  pub readonly commands: List<Command> = [],

  // Where liquid was really drawn and dispensed, and how much is in the pipette now. The
  // protocol doesn't tell air from liquid, so both include air gaps.
  pub readonly transfers: List<Transfer> = [],
  pub readonly held: Microliters = 0,

  // The lowest that the tip has really been while X or Y moved.
  pub readonly lowest_travel: Millimeters? = none,

  commanded: Position,
  next_sequence: u32? = none,
  unacknowledged: Set<Int> = Set(),             // indexes in `commands`
  waypoints: Map<Int, List<Position>> = Map(),  // by index in `commands`
  inbox: FrameReader = FrameReader.new(),
  outbox: Deque<Output> = Deque(),
  noticed_offset: Position = origin,  // the one that the outbox allows for
  noticed_ms: Int = 0,
}

pub type Transfer = aspirated(Microliters, Position) | dispensed(Microliters, Position)

// What will reach the host at a time on the simulator's clock.
data Output { due_ms: Int, content: Content }

type Content = bytes(List<u8>) | sighting(Sighting)

// A reply that says where the arm is. A knock changes it until it's due.
data Sighting { sequence: u32, position: Position, is_acknowledgement: Bool }

const origin = Position { x: 0, y: 0, z: 0 }

// This is under `Serial.read`'s time limit, so that a quiet read ends by itself. It's only just
// under, since each read counts toward the number of waits that a test may make.
const longest_read_ms = 90

// The time that the simulator adds to each call, unless a test says otherwise.
const between_reads_ms = 2

// `held` is what the pipette starts with.
pub fn SimulatedHandler.new(start: Position = origin, held: Microliters = 0) -> SimulatedHandler {
  SimulatedHandler { commanded: start, held }
}

// Returns where the arm really is.
pub fn SimulatedHandler.position(self) -> Position { shifted(@commanded, @offset) }

// Has the handler carry out a command but lose its acknowledgement. That's the next command, or the
// one that follows `after` more.
pub fn SimulatedHandler.drop_acknowledgement(edit self, after: Size = 0) {
  @unacknowledged.add(@commands.size + after)
}

// Has the arm pass through a position during a command, and send a position report from there.
// That's the next command, or the one that follows `after` more. If a move changes X or Y, its
// second command is the travel.
pub fn SimulatedHandler.report_position(edit self, position: Position, after: Size = 0) {
  @waypoints.get_or_insert(@commands.size + after, []).push(position)
}

// Cycles the power. The arm stays where it is, but the handler forgets its session, and any frame
// that it had begun to receive.
pub fn SimulatedHandler.restart(edit self) {
  @next_sequence = none
  @inbox = FrameReader.new()
  @outbox = Deque()
}

// Puts any bytes on the line to the host, such as noise, after the replies that are already due.
pub fn SimulatedHandler.inject(edit self, bytes: [u8]) { @queue(:bytes(copy bytes), 0s) }

pub SimulatedHandler is Serial {
  fn open(self, _device: Path) -> Serial.open {
    if @is_unplugged { :failed("unplugged") } else { :opened }
  }

  fn write(edit self, bytes: [u8]) -> Serial.write {
    if @is_unplugged or sim.should_fail("write") { return :failed("unplugged") }

    @notice_knock()
    @inbox.push(bytes)
    while @inbox.next() is some(frame) {
      if Request.decode(frame) is some(request) { @answer(request) }
    }

    :written
  }

  fn read(edit self) -> Serial.read {
    if @is_unplugged or sim.should_fail("read") { return :failed("unplugged") }

    @notice_knock()
    wait_ms = @outbox.first().map(output => output.due_ms - Sim.now()) else Int.max_value()
    if wait_ms <= 0 and @outbox.pop_front() is some(output) { return :received(output.bytes()) }

    Sim.delay(quiet_ms(wait_ms))
    :received([])
  }
}

// How long a read stays quiet if the next reply is that far off. It's timed so that a later read
// begins just as the reply is due, and sees every knock until then.
fn quiet_ms(wait_ms: Int) -> Int {
  if wait_ms > longest_read_ms { return min(wait_ms / 2, longest_read_ms) }
  if wait_ms > between_reads_ms { wait_ms - between_reads_ms } else { wait_ms }
}

// A test sets `offset` directly, so a knock is found as a change since the last read or write. It
// moves the replies that aren't yet due. `simulate` may hold up a read, so there it also moves
// those that fell due meanwhile, or a knock during their lag could be missed.
fn SimulatedHandler.notice_knock(edit self) {
  now_ms = Sim.now()
  if @offset != @noticed_offset {
    for edit output in @outbox {
      is_open = output.due_ms > @noticed_ms and (output.due_ms >= now_ms or Sim.is_varied())
      if is_open and edit output.content is :sighting(sighting) {
        sighting.position = knocked(sighting.position, @noticed_offset, @offset)
      }
    }
  }

  @noticed_offset = @offset
  @noticed_ms = now_ms
}

// The command takes effect at once. Only its last reply is held back by the lag.
fn SimulatedHandler.answer(edit self, request: Request) {
  Request { sequence, command } = request
  is_dropped = @unacknowledged.has(@commands.size)
  waypoints = @waypoints.swap_remove(@commands.size) else []
  @commands.push(command)
  if command != :hello and sequence != @next_sequence {
    @reply(sequence, :rejected(:out_of_sequence))
    return
  }

  @next_sequence = sequence +% 1
  @queue(:sighting(Sighting { sequence, position: @position(), is_acknowledgement: false }), 0s)
  for waypoint in waypoints {
    @reply(sequence, :position(waypoint))
    if command is :move_xy(_, _) { @record_travel(waypoint.z) }
  }

  @carry_out(command) catch rejection {
    @reply(sequence, :rejected(rejection))
    return
  }

  if not is_dropped {
    @queue(:sighting(Sighting { sequence, position: @position(), is_acknowledgement: true }), @lag)
  }
}

fn SimulatedHandler.carry_out(edit self, command: Command) fails Rejection {
  match command {
    :hello => {}
    :move_z(z) => @move(Position { ..@commanded, z })
    :move_xy(x, y) => {
      start_z = @position().z
      @move(Position { ..@commanded, x, y })
      @record_travel(min(start_z, @position().z))
    }
    :aspirate(volume) => {
      if @held + volume > @capacity { fail :pipette_full }
      @held += volume
      @transfers.push(:aspirated(volume, @position()))
    }
    :dispense(volume) => {
      if volume > @held { fail :pipette_empty }
      @held -= volume
      @transfers.push(:dispensed(volume, @position()))
    }
  }
}

fn SimulatedHandler.move(edit self, to: Position) {
  @commanded = to
  @offset = shifted(@offset, @drift)

  // Drift isn't a knock, and doesn't change an earlier command's replies.
  @noticed_offset = @offset
}

fn SimulatedHandler.record_travel(edit self, z: Millimeters) {
  @lowest_travel = min(@lowest_travel else z, z)
}

fn SimulatedHandler.reply(edit self, sequence: u32, message: Message) {
  @queue(:bytes(copy Reply { sequence, message }.encode()[..]), 0s)
}

// A serial line keeps its bytes in order, so the delay begins once the earlier ones are out.
fn SimulatedHandler.queue(edit self, take content: Content, delay: Duration) {
  free_ms = max(Sim.now(), @outbox.last()?.due_ms else 0)
  @outbox.push_back(Output { due_ms: free_ms + delay.ms(), content })
}

fn Output.bytes(take self) -> List<u8> {
  match take @content {
    :bytes(bytes) => bytes
    :sighting(Sighting { sequence, position, is_acknowledgement }) => {
      message: Message = if is_acknowledgement {
        :acknowledged(position)
      } else {
        :position(position)
      }

      copy Reply { sequence, message }.encode()[..]
    }
  }
}

fn shifted(position: Position, by: Position) -> Position {
  Position { x: position.x + by.x, y: position.y + by.y, z: position.z + by.z }
}

// Returns where an arm ends up if its offset changes.
fn knocked(position: Position, from: Position, to: Position) -> Position {
  Position {
    x: position.x - from.x + to.x,
    y: position.y - from.y + to.y,
    z: position.z - from.z + to.z,
  }
}
