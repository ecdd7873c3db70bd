import ./deck { at }

expect "{OutsideDeck { target: at(401, 2, 3), axis: :x, min: 0, max: 400 }}"
  == "The target (401.000, 2.000, 3.000) is outside the deck: X has to be from 0.000 to 400.000."

expect "{NoMoveYet {}}"
  == "This run hasn't moved the arm yet, so move to a position first, and then aspirate or dispense."

const b3 = Site { piece: "plate", well: "B3" }

fn sentence(reason: Reason) -> Text { "{Refused { reason }}" }

expect sentence(:inside_labware(at(1, 2, 3), b3))
  == "The call was refused, because a move to (1.000, 2.000, 3.000) could hit well B3 of plate."

expect "{Refused { step: 2, reason: :inside_labware(at(1, 2, 3), Site { ..b3, well: none }) }}"
  == "Step 2 was refused, because a move to (1.000, 2.000, 3.000) could hit the piece plate."

expect sentence(:unknown_well("rack", "A1"))
  == "The call was refused, because this run knows of no well A1 in a piece named rack."

test "a refusal of liquid says where the tip is, and what's lacking" {
  (reason, why): (Reason, Text) = each(
    (:not_at_well(none), "liquid moves only at a well, and the tip isn't over any labware"),
    (
      :not_at_well(Site { ..b3, well: none }),
      "liquid moves only at a well, and the tip is over the piece plate but isn't safely within an opening",
    ),
    (:above_well(b3), "the tip has to be below the top of well B3 of plate to aspirate"),
    (
      :overdraws(:pipette, b3, 50, 0),
      "at well B3 of plate, it takes 50.000 µL from the pipette, which holds 0.000 µL",
    ),
    (
      :overfills(:well, b3, 50, 20),
      "at well B3 of plate, it puts 50.000 µL into the well, which has room for 20.000 µL",
    ),
    (
      :beyond_one_command(b3, 2_000_000, 200_000),
      "at well B3 of plate, 2000000.000 µL and 200000.000 µL of air are more than one command can dispense",
    ),
  )
  expect sentence(reason) == "The call was refused, because {why}."
}
