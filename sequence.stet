// Sequence numbers have 16 bits on the wire, as in RTP, and wrap around every few minutes. Inside
// the relay they're counted in full. This is where one from the wire is placed among those.

// A 16-bit number can only be placed if it's within this distance of a known one.
pub const reach = 32_768

// Returns the full number that ends in these 16 bits and is nearest to a known one.
pub fn unwrap(sequence: u16, near: Int) -> Int {
  claim u16.wrap(result) == sequence
  claim near - reach <= result < near + reach

  near + i16.wrap(sequence -% u16.wrap(near))
}

// A number that's within reach comes back from the wire as it was.
pub proof fn survives_the_wire(number: Size, near: Size) {
  require near - reach <= number < near + reach
  claim unwrap(u16.wrap(number), near) == number
}
