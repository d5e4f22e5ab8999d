import ./plain

fn entry_for(table: Table, bits: Str) -> Entry {
  window = plain.to_bytes(bits.pad_end(64, '1')).load_be64(0)
  first = table.entries[Int(first_index(window))]
  if bits_used(first) > 0 { first } else { table.entries[Int(next_index(window, first))] }
}

fn found_in(table: Table, bits: Str) -> (Text, u64) {
  entry = entry_for(table, bits)
  (symbols(entry).le_bytes()[..Int(symbol_count(entry))].utf8_lossy(), bits_used(entry))
}

test "one lookup decodes several symbols" {
  code = Code.of(plain.lettered(["0", "10", "1100", "1101", "111"]))
  expect found_in(Table.of(code, 4), "1001110") == ("baea", 7)
  expect found_in(Table.of(code, 2), "1001110") == ("ba", 3)

  // The twelfth bit isn't a whole word.
  expect found_in(Table.of(code, 4), "11001101111") == ("cde", 11)
}

test "a long word takes a second lookup, and a very long one isn't found" {
  spellings = List.filled_by(19, i => "1".repeat(i) + "0")
  table = Table.of(Code.of(plain.lettered(spellings.map(text => text[..]))), 1)
  for i in 0..18 {
    expect found_in(table, spellings[i]) == ("{Char(u8(Int('a') + i))}", u64(i + 1))
  }

  expect found_in(table, spellings[18]) == ("", 0)
}

test "long words are left out once the second tables have run out" {
  words = List.filled_by(256, i => Word { symbol: u8(i), bits: u64(i << 1), length: 13 })
  table = Table.of(Code.of(words), 2)
  for i, word in words {
    entry = entry_for(table, plain.spell(word))
    expect entry == if i < 63 { with_word(0, word) } else { 0 }
  }
}
