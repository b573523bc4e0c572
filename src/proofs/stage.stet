// Why packed cells can be stepped a whole word at a time.
part of stage

// A cell's word, and its neighbors' words.
data Words { own: u64, north: u64, south: u64, west: u64, east: u64 }

spec fn next_word(words: Words, mask: u64) -> u64 {
  word_kept(words.own, word_share(words.own, mask))
    +% word_share(words.north, mask)
    +% word_share(words.south, mask)
    +% word_share(words.west, mask)
    +% word_share(words.east, mask)
}

spec fn field_of(word: u64, bits: Int, field: Int) -> u32 {
  u32.wrap((word >> (field * bits)) & ((u64(1) << bits) - 1))
}

spec fn follows_rule(words: Words, fields: Int, field: Int) -> Bool {
  bits = 64 / fields
  field_of(next_word(words, share_masks[fields]), bits, field) == rule.next_value(
    field_of(words.own, bits, field),
    field_of(words.north, bits, field),
    field_of(words.south, bits, field),
    field_of(words.west, bits, field),
    field_of(words.east, bits, field),
  )
}

// In every packing, each field gets just what the rule gives it, whatever is in the other fields.
pub proof fn fields_follow_the_rule(own: u64, north: u64, south: u64, west: u64, east: u64) {
  spec words = Words { own, north, south, west, east }
  claim every fields in 2..=16 {
    every field in 0..16 {
      if field < fields { follows_rule(words, fields, field) }
    }
  } by bits
}
