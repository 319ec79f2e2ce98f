// Hashes texts quickly. A short one gets a hash that no other has, so it needn't be kept.
part proofs/text_hashes

pub const max_short_size = 8

// Makes the hashes differ from run to run, so that no file can be made to fill one stretch of
// slots.
pub type Seed = u64

const odd_numbers: [u64; 3] = [0x9e37_79b9_7f4a_7c15, 0xbf58_476d_1ce4_e5b9, 0x94d0_49bb_1331_11eb]

// `characters` is a short text, padded with zeros. Each step can be undone, so only equal texts
// have equal hashes, and no text's is zero.
pub inline fn short_hash(characters: u64, seed: Seed) -> u64 {
  spread = characters *% (seed | 1)
  (spread ^ (spread >> 32)) *% odd_numbers[0]
}

pub proof fn short_hashes_differ(a: u64, b: u64, seed: Seed) {
  claim (short_hash(a, seed) == short_hash(b, seed)) == (a == b)
  claim (short_hash(a, seed) == 0) == (a == 0)

  same_hash_same_text(a, b, seed)
  same_hash_same_text(a, 0, seed)
}

inline fn mix(a: u64, b: u64) -> u64 { (a *% b) ^ a.mul_high(b) }

inline fn mix_four(hash: u64, seed: Seed, a: u64, b: u64, c: u64, d: u64) -> u64 {
  mix(a ^ seed ^ odd_numbers[0], b ^ hash) +% mix(c ^ (seed *% odd_numbers[1]), d ^ hash)
}

pub inline fn long_hash(text: [u8], seed: Seed) -> u64 {
  require text.size > max_short_size

  var hash = (seed ^ u64(text.size)) *% odd_numbers[2]
  for at in 0..text.size - 32 by 32 {
    step = text[at..at + 32]
    hash = mix_four(
      hash,
      seed,
      step.load_le64(0),
      step.load_le64(8),
      step.load_le64(16),
      step.load_le64(24),
    )
  }

  // The last four words overlap as much as they have to.
  last = text.size - 8
  hash = mix_four(
    hash,
    seed,
    text.load_le64(max(last - 24, 0)),
    text.load_le64(max(last - 16, 0)),
    text.load_le64(max(last - 8, 0)),
    text.load_le64(last),
  )
  mix(hash, odd_numbers[2])
}
