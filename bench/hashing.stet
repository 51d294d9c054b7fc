// Boils results down to a digest, so that two builds or two readers can be compared.

import amounts { Reading }

pub fn mix(edit digest: u64, number: Int) {
  digest = (digest.rotate_left(5) ^ u64.wrap(number)) *% 0x9e37_79b9_7f4a_7c15
}

pub fn mix_readings(edit digest: u64, readings: [Reading]) {
  for reading in readings {
    mix(edit digest, match reading {
      :cents(cents) => cents * 4
      :doubtful(part) => Int(part) * 4 + 1
      :conflict(part) => Int(part) * 4 + 2
      :unreadable(problem) => Int(problem) * 4 + 3
      :skipped => -1
    })
  }
}
