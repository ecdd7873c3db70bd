// Numbers the commands that go out on the serial line, and matches the replies to them.

import ./deck { Millimeters, Position }
import ./liquid_handler { Serial }
import ./protocol { Command, FrameReader, Message, Reply, Request, frame_size }
import ./report { Cause }
import ./wire_format { is_reply_frame }

pub type Link {
  pub readonly timeout: Duration,
  pub readonly sequence: u32,  // the number of the latest command
  pub readonly last_seen: Position? = none,
  reader: FrameReader = FrameReader.new(),
}

// The numbers start at random, so that the replies that an earlier run left on the line can't pass
// for this one's.
pub fn Link.new(timeout: Duration) -> Link {
  claim result.timeout == timeout and result.last_seen is none
  claim last Random.below(0x1_0000_0000) returned number and result.sequence == number

  Link { timeout, sequence: u32.wrap(Random.below(1 << 32)) }
}

pub fn Link.transmit(edit self, command: Command) fails Cause {
  // The command is written once, as a frame that holds it and a new number.
  claim Serial.write.calls.size == 1
  claim @sequence == old @sequence +% 1
  claim before Serial.write(frame) {
    Request.decode(frame) == Request { sequence: old @sequence +% 1, command }
  }

  // Only a write that's known to be whole counts, and the replies so far are kept.
  claim succeeds == Serial.write returned :written
  claim identical(self, Link { ..old self, sequence: @sequence })

  @sequence = @sequence +% 1
  match Serial.write(Request { sequence: @sequence, command }.encode()) {
    :written => {}
    :failed(reason) => fail :line_failed(reason)
    :canceled => fail :canceled
    :timed_out | :cut_short(_) => fail :line_failed("a write didn't finish in time")
    :malformed => fail :line_failed("a write gave no valid result")
  }
}

// Waits until the handler acknowledges the latest command, and returns where it says the arm is.
// Position reports don't extend the time limit, so a handler that never arrives can't hang a run.
// If X and Y are moving, give the safe height: a report from below it ends the wait at once.
pub fn Link.await_acknowledgement(edit self, safe_z: Millimeters? = none) -> Position fails Cause {
  claim if succeeds {
    last FrameReader.next returned some(frame)
      and Reply.decode(frame) == Reply { sequence: old @sequence, message: :acknowledged(result) }
  }

  // That frame really came over the line, and what came after it is kept for the next wait.
  claim if succeeds {
    heard = (old @reader).pending() + bytes_read()
    end = heard.size - @reader.pending().size
    acknowledgement = Reply { sequence: old @sequence, message: :acknowledged(result) }
    frame_size <= end <= heard.size
      and is_reply_frame(heard[end - frame_size..end], acknowledgement)
      and @reader.pending() == heard[end..]
  }

  // The first acknowledgement or rejection of this command ends the wait, whatever follows it.
  claim before FrameReader.next(_) {
    every FrameReader.next(_) returned frame {
      message_in(frame, old @sequence) is none | some(:position(_))
    }
  }

  claim every FrameReader.next(_) returned frame {
    match message_in(frame, old @sequence) {
      some(:acknowledged(position)) => succeeds and result == position
      some(:rejected(rejection)) => fails :rejected(rejection)
      some(:position(position)) => if is_below(position, safe_z) { fails :low_travel(position) }
      none => true
    }
  }

  // No other rejection stops the run.
  claim if fails :rejected(rejection) {
    last FrameReader.next returned frame
      and message_in(frame, old @sequence) == :rejected(rejection)
  }

  // Nor does any other position report.
  claim if fails :low_travel(position) {
    last FrameReader.next returned frame
      and message_in(frame, old @sequence) == :position(position)
      and is_below(position, safe_z)
  }

  // The line is only read while there's time left, by a fresh look at the clock, and the wait
  // doesn't give up sooner.
  claim before Serial.read() {
    last Clock.monotonic returned now and not is_overdue(now, old @timeout)
  }

  claim before Serial.read() {
    after Serial.read() returned _ { Clock.monotonic called }
  }

  claim if fails :no_acknowledgement(limit) {
    limit == old @timeout and last Clock.monotonic returned now and is_overdue(now, limit)
  }

  // The only other way to fail is a read that does.
  claim (fails :line_failed(_) | :canceled)
    == any Serial.read() returned answer { answer is :failed(_) | :malformed | :canceled }
  claim never fails :off_target(_) | :above_and_outside(_)
  claim @sequence == old @sequence and @timeout == old @timeout

  deadline = Clock.monotonic() + @timeout
  loop {
    invariant is_tail(@reader.pending(), (old @reader).pending() + bytes_read())

    frame = @reader.next() else {
      if Clock.monotonic() >= deadline { fail :no_acknowledgement(@timeout) }
      @reader.push(read_chunk())
      continue
    }

    reply = Reply.decode(frame) else continue
    if reply.sequence != @sequence { continue }
    match reply.message {
      :position(position) => {
        @last_seen = position
        if safe_z is some(height) and position.z < height { fail :low_travel(position) }
      }
      :rejected(rejection) => fail :rejected(rejection)
      :acknowledged(position) => {
        @last_seen = position
        return position
      }
    }
  }
}

// Returns no bytes if the line was quiet.
fn read_chunk() -> List<u8> fails Cause {
  match Serial.read() {
    :received(bytes) | :cut_short(:received(bytes)) => bytes

    // A provider may report the time limit as its own failure. A real one shows at the next read.
    :timed_out | :cut_short(:failed(_)) => []
    :failed(reason) => fail :line_failed(reason)
    :canceled => fail :canceled
    :malformed => fail :line_failed("a read gave no valid result")
  }
}

// All that the line has delivered so far.
spec fn bytes_read() -> [u8] {
  Serial.read.calls.flat_map(call => match call.result {
    some(:received(bytes)) | some(:cut_short(:received(bytes))) => bytes
    else => []
  })
}

spec fn is_tail(tail: [u8], whole: [u8]) -> Bool {
  tail.size <= whole.size and tail == whole[whole.size - tail.size..]
}

// What a frame says about the command that has this number, if anything.
pub spec fn message_in(frame: List<u8>?, sequence: u32) -> Message? {
  reply = try Reply.decode(try frame)
  if reply.sequence == sequence { reply.message } else { none }
}

spec fn is_below(position: Position, safe_z: Millimeters?) -> Bool {
  safe_z is some(height) and position.z < height
}

// The time is counted from the wait's first look at the clock.
spec fn is_overdue(now: MonotonicTime, timeout: Duration) -> Bool {
  Clock.monotonic.calls.first()?.result is some(start) and now >= start + timeout
}

// Every command so far has been acknowledged.
pub spec fn is_idle() -> Bool {
  Link.transmit.calls.size == Link.await_acknowledgement.calls.size
    and Link.await_acknowledgement never failed
}
