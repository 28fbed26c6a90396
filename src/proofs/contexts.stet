// Why a short history's key is enough to work out its hash.
part of contexts

// Bits 0, 2, 4 and so on, packed together.
spec fn even_bits(bits: u64) -> u64 {
  ones = bits & 0x5555_5555_5555_5555
  twos = (ones | (ones >> 1)) & 0x3333_3333_3333_3333
  fours = (twos | (twos >> 2)) & 0x0f0f_0f0f_0f0f_0f0f
  eights = (fours | (fours >> 4)) & 0x00ff_00ff_00ff_00ff
  sixteens = (eights | (eights >> 8)) & 0x0000_ffff_0000_ffff
  (sixteens | (sixteens >> 16)) & 0xffff_ffff
}

pub proof fn key_gives_hash(context: Context, history: History) {
  require context.key_bits() <= 16, history.is_consistent()
  claim context.hash_of_key(context.key(history)) == context.hash(history)

  if context.view is :switches_and_results { turns_unzip(history, context.length) }
}

proof fn turns_unzip(history: History, length: Length) {
  require length <= 8, history.is_consistent()

  spec key = history.turns & u64((1 << (2 * length)) - 1)
  spec mask = u64((1 << length) - 1)
  claim even_bits(key) & mask == history.wins & mask by bits
  claim even_bits(key >> 1) & mask == (history.heads ^ (history.heads >> 1)) & mask by bits
}
