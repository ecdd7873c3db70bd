// Tests scripts under `backoff.retry`, which repeats an attempt only if it had no side effect.

import backoff
import error
import ../deck { at, bench }
import ../liquid_handler { Serial, Step }

with liquid_handler

const transfer: List<Step> = [
  :move_to(at(20, 40, 10)),
  :aspirate(50),
  :move_to(at(200, 60, 12)),
  :dispense(50),
]

fn transfer_with_retries() {
  backoff.retry(() => {
    {
      var handler = liquid_handler.connect(bench, timeout: 1s)
      handler.run(transfer)
    } catch _ {
      fail error.unavailable("the handler isn't answering")
    }
  })
}

test "a script isn't repeated once it has sent any command after its hello" {
  lost = each(1..=8)
  Serial.drop_acknowledgement(after: lost)
  expect transfer_with_retries() fails error.Error { effect: :outcome_unknown, .. }
  expect Serial.commands.size == lost + 1
}

test "a write that fails isn't said to have had no effect" {
  var handler = liquid_handler.connect(bench)
  handler.move_to(at(20, 40, 10))
  Serial.write.answer_next(:timed_out)
  expect backoff.retry(() => {
    handler.aspirate(50) catch _ { fail error.unavailable("the line is down") }
  }) fails error.Error { effect: :outcome_unknown, .. }
}

test "a script that couldn't connect is tried again" {
  Serial.drop_acknowledgement()
  transfer_with_retries()
  expect Serial.transfers == [:aspirated(50, at(20, 40, 10)), :dispensed(50, at(200, 60, 12))]
}
