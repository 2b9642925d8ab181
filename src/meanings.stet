// What a field's stored numbers are taken to mean.
import ./conversions { Conversion }
import ./fields { Encoding }
import ./quantities { Quantity }
import ./turns

pub data Meaning { encoding: Encoding, conversion: Conversion, quantity: Quantity }

// Takes a quantity as the user gave it, and moves the ends of its range to where they'd be stored.
pub fn of(wanted: Quantity, encoding: Encoding, conversion: Conversion) -> Meaning {
  Meaning { encoding, conversion, quantity: conversion.with_stored_ends(wanted, encoding) }
}

pub fn Meaning.is_in_range(self, raw: F64) -> Bool {
  claim result == (@quantity.low <= @conversion.apply(raw) <= @quantity.high)

  @quantity.allows(@conversion.apply(raw))
}

// Returns how far a value goes before its format flips to the other end, which a float never does.
pub fn Meaning.format_size(self) -> F64 {
  if @encoding.kind is :float {
    turns.never_wraps
  } else {
    @conversion.distance(@encoding.count_values())
  }
}
