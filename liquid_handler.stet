// Drives a liquid handler over a serial line.

pub module

must only panic explicitly

import ./deck

pub type Millimeters = deck.Millimeters
pub type Microliters = deck.Microliters
pub type Position = deck.Position
pub type Axis = deck.Axis
pub type Deck = deck.Deck
