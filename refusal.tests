import ./deck { at }

const b3 = Site { piece: "plate", well: "B3" }

fn sentence(reason: Reason) -> Text { "{Refused { reason }}" }

expect sentence(:inside_labware(at(1, 2, 3), b3))
  == "The call was refused, because a move to (1.000, 2.000, 3.000) could hit well B3 of plate."

expect "{Refused { step: 2, reason: :inside_labware(at(1, 2, 3), Site { ..b3, well: none }) }}"
  == "Step 2 was refused, because a move to (1.000, 2.000, 3.000) could hit the piece plate."

expect sentence(:unknown_well("rack", "A1"))
  == "The call was refused, because this run knows of no well A1 in a piece named rack."
