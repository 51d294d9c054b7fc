// What a source's figures count. The scan and the vote take every figure for whole units, such as
// euros, so a source in cents is scaled down afterwards, and no other source pays for it.

import ./convention { Reading }

pub type Unit = whole | cent

// `usual` is the entry's reading if its figure counts whole units.
pub spec fn Unit.applied_to(self, usual: Reading) -> Reading {
  if self == :cent { hundredth(usual) } else { usual }
}

pub inline fn Unit.apply(self, edit readings: [Reading]) {
  claim readings == (old readings).map(usual => @applied_to(usual))

  if self == :cent { scale_down(edit readings) }
}

// Fewer readings than these don't repay handing work to another core.
const chunk_size = 4096

fn scale_down(edit readings: [Reading]) {
  claim readings == (old readings).map(usual => hundredth(usual))

  readings.parallel_chunks(chunk_size, (_, edit chunk) => {
    for edit reading in chunk { reading = hundredth(reading) }
  })
}

inline fn hundredth(usual: Reading) -> Reading {
  :cents(cents) = usual else return usual
  if cents % 100 == 0 { :cents(cents / 100) } else { :unreadable(:fraction_of_cent) }
}
