// Lemmas about the fields of packed words.
part of packing

pub proof fn cell_is_in_word(packed: Packing, line: [u8], field: Int, word: Int) {
  spec word_count = line.size / word_bytes

  require 0 <= field, 0 <= word < word_count

  claim packed.cell(line, field * word_count + word) == packed.value(word_of(line, word), field)
}

pub proof fn zeros_are_empty(packed: Packing, line: [u8]) {
  require every byte in line { byte == 0 }
  claim every i in 0..packed.room(line) { packed.cell(line, i) == packed.base }
}

proof fn mask_gives_field(packed: Packing, word: u64, field: Int) {
  require 0 <= field < packed.fields
  claim u32.wrap(word >> (field * packed.bits())) & u32(field_capacity(packed.fields) - 1)
    == field_of(word, packed.bits(), field)
}

spec fn sets_one_field(word: u64, value: u32, fields: Int, field: Int, other: Int) -> Bool {
  bits = 64 / fields
  added = if other == field { value } else { u32(0) }
  u64(value) >= u64(1) << bits
    or field_of(word | (u64(value) <<% (field * bits)), bits, other)
      == field_of(word, bits, other) | added
}

proof fn values_stay_in_their_fields(word: u64, value: u32) {
  claim every fields in 2..=16 {
    every field in 0..16 {
      every other in 0..16 {
        if field < fields and other < fields { sets_one_field(word, value, fields, field, other) }
      }
    }
  } by bits
}

proof fn value_is_put(packed: Packing, word: u64, cell: u32, field: Int, other: Int) {
  require 0 <= field < packed.fields, 0 <= other < packed.fields
  require cell -% packed.base < field_capacity(packed.fields)

  spec now = packed.value(word | (u64(cell -% packed.base) <<% (field * packed.bits())), other)
  claim if other != field { now == packed.value(word, other) }
  claim if other == field and packed.value(word, other) == packed.base { now == cell }

  values_stay_in_their_fields(word, cell -% packed.base)
  prove sets_one_field(word, cell -% packed.base, packed.fields, field, other)
}

proof fn run_is_packed(packed: Packing, cells: [u8], before: [u8], line: [u8], run: Run) {
  spec word_count = line.size / word_bytes
  spec first = run.field * word_count + run.first_word

  require line.size == before.size,
    run.field < packed.fields,
    run.first_word + run.count <= word_count
  require every word in 0..word_count {
    field = stored_cell(cells, word - run.first_word) -% packed.base
    if run.first_word <= word < run.first_word + run.count {
      field < field_capacity(packed.fields)
        and word_of(line, word)
          == word_of(before, word) | (u64(field) <<% (run.field * packed.bits()))
    } else {
      word_of(line, word) == word_of(before, word)
    }
  }

  claim packed.has_packed(cells, run.count, before, line, first)

  prove every i in 0..packed.room(line) {
    if i < first or i >= first + run.count {
      packed.cell(line, i) == packed.cell(before, i)
    } else if packed.cell(before, i) == packed.base {
      packed.cell(line, i) == stored_cell(cells, i - first)
    }
  } by {
    field = i / word_count
    word = i % word_count
    if run.first_word <= word < run.first_word + run.count {
      value_is_put(
        packed,
        word_of(before, word),
        stored_cell(cells, word - run.first_word),
        run.field,
        field,
      )
    }
  }
}
