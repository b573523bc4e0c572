// Why packed cells can be stepped a whole word at a time.
part of stage

// A cell's word, and its neighbors' words.
data Words { own: u64, north: u64, south: u64, west: u64, east: u64 }

spec fn next_word(words: Words, mask: u64) -> u64 {
  word_kept(words.own, word_share(words.own, mask))
    +% word_share(words.north, mask)
    +% word_share(words.south, mask)
    +% word_share(words.west, mask)
    +% word_share(words.east, mask)
}

spec fn follows_rule(words: Words, fields: Int, field: Int) -> Bool {
  bits = 64 / fields
  field_of(next_word(words, share_masks[fields]), bits, field) == rule.next_value(
    field_of(words.own, bits, field),
    field_of(words.north, bits, field),
    field_of(words.south, bits, field),
    field_of(words.west, bits, field),
    field_of(words.east, bits, field),
  )
}

// In every packing, each field gets just what the rule gives it, whatever is in the other fields.
pub proof fn fields_follow_the_rule(own: u64, north: u64, south: u64, west: u64, east: u64) {
  spec words = Words { own, north, south, west, east }
  claim every fields in 2..=16 {
    every field in 0..16 {
      if field < fields { follows_rule(words, fields, field) }
    }
  } by bits
}

// Whether `next` is the next step of `middle[i + 1]`.
spec fn is_next(
  next: Vector,
  above: [Vector],
  middle: [Vector],
  below: [Vector],
  i: Int,
  mask: u64,
) -> Bool {
  0 <= i
    and i + 2 < middle.size
    and above.size == middle.size == below.size
    and every lane in 0..lanes {
      next[lane] == next_word(
        Words {
          own: middle[i + 1][lane],
          north: above[i + 1][lane],
          south: below[i + 1][lane],
          west: middle[i][lane],
          east: middle[i + 2][lane],
        },
        mask,
      )
    }
}

spec fn are_shares(shares: [Vector; reach], row: [Vector], mask: u64) -> Bool {
  row.size == reach and every i in 1..reach {
    every lane in 0..lanes { shares[i][lane] == word_share(row[i][lane], mask) }
  }
}

spec fn are_partial(
  partial: [Vector; block],
  above: [Vector],
  middle: [Vector],
  mask: u64,
) -> Bool {
  above.size == reach and middle.size == reach and every i in 0..block {
    every lane in 0..lanes {
      own = middle[i + 1][lane]
      partial[i][lane]
        == word_kept(own, word_share(own, mask))
          +% (word_share(above[i + 1][lane], mask) +% word_share(middle[i][lane], mask))
    }
  }
}

// What `step_block` is given.
spec data Column {
  above: List<Vector>,
  middle: List<Vector>,
  rows: List<Vector>,
  x: Int,
  stride: Int,
}

// The stage's rows are just above the band's.
spec fn Column.row(self, y: Int) -> [Vector] {
  claim result.size == reach

  range_list(0, reach).map(i => if y == -2 {
    vector_at(@above, 0, 0, i)
  } else if y == -1 {
    vector_at(@middle, 0, 0, i)
  } else {
    vector_at(@rows, @stride, y, @x + i)
  })
}

// The block is stepped in the first rows, and nothing else has changed.
spec fn Column.is_stepped(self, rows: [Vector], done: Int, mask: u64) -> Bool {
  every y: Size {
    every x in 0..@stride {
      now = vector_at(rows, @stride, y, x)
      if y < done and @x <= x < @x + block {
        is_next(now, @row(y - 2), @row(y - 1), @row(y), x - @x, mask)
      } else {
        now == vector_at(@rows, @stride, y, x)
      }
    }
  }
}
