// The live bits: one for each address that a block could have, set if a block in use has it.
//
// They let a call tell a wrong address from a damaged header at once. Without them, it would have
// to read the guest's own data as a header, and could blame or corrupt a heap that was sound.

import ./layout { live_bits_at, live_span }
import ./words { write_word }

pub fn clear(edit region: [u8]) {
  for address in 0..region.size by live_span { write_word(edit region, live_bits_at(address), 0) }
}
