// The words and lemmas for the proofs of huffman.stet's decoder.
part of huffman

spec fn width_of(found: Match) -> Int { Int(found & 255) }
spec fn count_of(found: Match) -> Int { Int((found >> 8) & 255) }

spec fn symbol_in(found: Match, k: Int) -> u8 {
  if 0 <= k < 6 { u8.wrap(found >> (16 + 8 * k)) } else { 0 }
}

spec fn symbols_of(found: Match) -> [u8] {
  opaque

  claim result.size == count_of(found)
    and every k in 0..result.size { result[k] == symbol_in(found, k) }

  range_list(0, count_of(found)).map(k => symbol_in(found, k))
}

// These bits, of which there are `width`, start with these symbols' codewords.
spec fn Code.leads_with(self, bits: Int, width: Int, symbols: [u8]) -> Bool {
  decreases symbols.size
  claim if result and width >= 0 { 2 * symbols.size <= width + 1 }

  if symbols.size == 0 { return true }
  length = @length_of(symbols[0])
  if not (0 < length <= width <= max_length and 0 <= bits < table_size) { return false }
  rest = rest_width(width, length)
  bits & ((1 << length) - 1) == @bits_of(symbols[0])
    and @leads_with((bits >> length) & ((1 << rest) - 1), rest, symbols[1..])
}

spec fn Code.is_match(self, found: Match, bits: Int, width: Int) -> Bool {
  opaque

  @leads_with(bits, width, symbols_of(found))
    and width_of(found) == @bit_count(symbols_of(found))
    and width_of(found) <= width
    and symbol_in(found, 0) <= @last
}

// No entry of any table is wrong, though it may have no symbols.
spec fn Code.are_true(self, tables: [Match]) -> Bool {
  tables.size == 2 * table_size and every width in 0..max_length + 1 {
    every bits in 0..1 << width { @is_match(entry_at(tables, width, bits), bits, width) }
  }
}

spec fn entry_at(tables: [Match], width: Int, bits: Int) -> Match {
  opaque

  if 0 <= width <= max_length { tables.get((1 << width) + bits) else 0 } else { 0 }
}

// The largest table has a symbol wherever the bits start with one of the first few codewords.
spec fn Code.are_found(self, tables: [Match], count: Int) -> Bool {
  every symbol in 0..count {
    @length_of(symbol) == 0
      or every rest in 0..1 << (max_length - @length_of(symbol)) { @is_found(tables, symbol, rest) }
  }
}

spec fn Code.is_found(self, tables: [Match], symbol: Int, rest: Int) -> Bool {
  tables.get(table_size + @bits_of(symbol) + (rest << @length_of(symbol))) is some(found)
    and count_of(found) > 0
}

spec fn Code.is_table(self, tables: [Match]) -> Bool {
  opaque

  claim if result { tables.size == 2 * table_size }

  @are_true(tables) and @are_found(tables, symbol_count)
}

proof fn spelling_goes_on(code: Code, bytes: [u8], position: Int, first: [u8], rest: [u8]) {
  require code.spells(bytes, position, first),
    code.spells(bytes, position + code.bit_count(first), rest)
  claim code.spells(bytes, position, first + rest)
  claim code.bit_count(first + rest) == code.bit_count(first) + code.bit_count(rest)

  (fields, widths) = (code.bits_of_each(first + rest), code.length_of_each(first + rest))
  prove fields[..first.size] == code.bits_of_each(first)
    and fields[first.size..] == code.bits_of_each(rest)
  bit_fields.fields_follow(bytes, position, fields, widths, first.size)
}

proof fn counts_add_up(code: Code, first: [u8], rest: [u8]) {
  claim code.bit_count(first + rest) == code.bit_count(first) + code.bit_count(rest)
}

proof fn one_is_spelled(code: Code, bytes: [u8], position: Int, symbols: [u8], i: Int) {
  require code.spells(bytes, position, symbols), 0 <= i < symbols.size
  claim code.has(symbols[i])
  claim has_field(
    bytes,
    position + code.bit_count(symbols[..i]),
    code.bits_of(symbols[i]),
    code.length_of(symbols[i]),
  )
  claim code.bit_count(symbols[..i + 1])
    == code.bit_count(symbols[..i]) + code.length_of(symbols[i])
  claim code.bit_count(symbols[..i]) <= code.bit_count(symbols)

  prove code.length_of_each(symbols[..i]) == code.length_of_each(symbols)[..i]
}

proof fn one_codeword_fits(code: Code, bytes: [u8], position: Int, a: u8, b: u8) {
  require code.has(a), has_field(bytes, position, code.bits_of(a), code.length_of(a))
  require code.has(b), has_field(bytes, position, code.bits_of(b), code.length_of(b))
  claim a == b

  if a != b {
    (short, long) = if code.length_of(a) <= code.length_of(b) { (a, b) } else { (b, a) }
    length = code.length_of(short)
    code.is_prefix_free(short, long)
    bit_fields.fields_agree(bytes, position, code.bits_of(short), code.bits_of(long), length)
    masks_agree(code.bits_of(short), code.bits_of(long), length)
  }
}

proof fn masks_agree(short: u16, long: u64, length: u8) {
  require length <= max_length, short >> length == 0
  require u64(short) & low_bits.low_mask(length) == long & low_bits.low_mask(length)
  claim long & ((1 << length) - 1) == short by bits
}

proof fn spellings_agree(code: Code, bytes: [u8], found: [u8], wanted: [u8], count: Int) {
  require code.spells(bytes, 0, found),
    code.is_encoding(bytes, wanted),
    0 <= count <= found.size <= wanted.size
  claim found[..count] == wanted[..count]

  if count > 0 {
    spellings_agree(code, bytes, found, wanted, count - 1)
    one_is_spelled(code, bytes, 0, found, count - 1)
    one_is_spelled(code, bytes, 0, wanted, count - 1)
    one_codeword_fits(
      code,
      bytes,
      code.bit_count(found[..count - 1]),
      found[count - 1],
      wanted[count - 1],
    )
  }
}

proof fn leading_symbols_are_spelled(
  code: Code,
  bytes: [u8],
  position: Int,
  bits: u64,
  width: Int,
  symbols: [u8],
) {
  require code.leads_with(bits, width, symbols), has_field(bytes, position, bits, width)
  decreases symbols.size
  claim code.spells(bytes, position, symbols)

  if symbols.size > 0 {
    length = code.length_of(symbols[0])
    rest = rest_width(width, length)
    leading_symbols_are_spelled(
      code,
      bytes,
      position + length,
      (bits >> length) & ((1 << rest) - 1),
      rest,
      symbols[1..],
    )
    spelling_goes_on(code, bytes, position, symbols[..1], symbols[1..])
  }
}

proof fn match_is_in_input(
  code: Code,
  tables: [Match],
  bytes: [u8],
  position: Int,
  upcoming: u64,
  width: Int,
) {
  spec found = tables[table_size + upcoming % table_size]

  require code.is_table(tables), has_field(bytes, position, upcoming, width), width >= max_length

  claim code.spells(bytes, position, symbols_of(found))
    and width_of(found) == code.bit_count(symbols_of(found))
  claim width_of(found) <= max_length and count_of(found) <= 5
  claim has_field(
    bytes,
    position + width_of(found),
    upcoming >> (found & 63),
    width - width_of(found),
  )

  first_symbol_is_in_range(code, tables, upcoming % table_size)
  leading_symbols_are_spelled(
    code,
    bytes,
    position,
    upcoming % table_size,
    max_length,
    symbols_of(found),
  )
}

proof fn first_symbol_is_in_range(code: Code, tables: [Match], bits: Int) {
  require code.is_table(tables), 0 <= bits < table_size
  claim code.is_match(tables[table_size + bits], bits, max_length)
  claim symbol_in(tables[table_size + bits], 0) <= code.last
}

proof fn totals_add_up(total: u64, found: Match) {
  require width_of(total) <= 40, count_of(total) <= 20, width_of(found) <= 10, count_of(found) <= 5
  claim width_of(total +% found) == width_of(total) + width_of(found) by bits
  claim count_of(total +% found) == count_of(total) + count_of(found) by bits
  claim (total >> 8) & 31 == count_of(total) by bits
}

proof fn symbols_are_stored(bytes: [u8], at: Int, found: Match) {
  require has_le64(bytes, at, found >> 16), count_of(found) <= 5
  claim bytes[at..at + count_of(found)] == symbols_of(found)
}

proof fn next_symbol_is_found(
  code: Code,
  tables: [Match],
  bytes: [u8],
  wanted: [u8],
  i: Int,
  upcoming: u64,
) {
  spec position = code.bit_count(wanted[..i])
  spec found = tables[table_size + upcoming % table_size]

  require code.first != code.last,
    code.is_table(tables),
    code.is_encoding(bytes, wanted),
    0 <= i < wanted.size
  require has_field(bytes, position, upcoming, 56)

  claim position <= 8 * bytes.size and symbol_in(found, 0) == wanted[i]
  claim code.bit_count(wanted[..i + 1]) == position + code.length_of(wanted[i])

  (bits, length) = (code.bits_of(wanted[i]), code.length_of(wanted[i]))
  one_is_spelled(code, bytes, 0, wanted, i)
  bit_fields.fields_agree(bytes, position, bits, upcoming, length)
  masks_agree(bits, upcoming, length)
  rest = Int(upcoming % table_size) >> length

  prove code.is_found(tables, wanted[i], rest)
  match_is_in_input(code, tables, bytes, position, upcoming, 56)
  one_is_spelled(code, bytes, position, symbols_of(found), 0)
  one_codeword_fits(code, bytes, position, symbol_in(found, 0), wanted[i])
}

// No part of an entry outgrows its bytes, since the rest has at most four symbols.
proof fn symbol_goes_first(symbol: u8, length: u8, rest: Match) {
  spec found = after(symbol, length, rest)

  require length <= max_length, width_of(rest) <= max_length, count_of(rest) <= 4

  claim width_of(found) == length + width_of(rest) and count_of(found) == count_of(rest) + 1 by bits
  claim symbols_of(found) == [symbol] + symbols_of(rest)
}

proof fn tables_stay_true(code: Code, tables: [Match], width: Int, symbol: u8, i: Int) {
  spec length = code.length_of(symbol)
  spec rest_size = 1 << rest_width(width, length)
  spec found = after(symbol, length, tables[rest_size + (i & (rest_size - 1))])
  spec bits = code.bits_of(symbol) + (i << length)

  require code.are_true(tables), 0 < length <= width <= max_length, 0 <= i < 1 << (width - length)

  claim bits < 1 << width and count_of(found) > 0
  claim code.are_true(tables.with_item_at((1 << width) + bits, found))

  (smaller, rest_bits) = (rest_width(width, length), i & (rest_size - 1))
  rest = entry_at(tables, smaller, rest_bits)
  symbol_goes_first(symbol, length, rest)
  counts_add_up(code, [symbol], symbols_of(rest))
  prove bits < 1 << width
    and bits & ((1 << length) - 1) == code.bits_of(symbol)
    and bits >> length == i

  prove symbols_of(found)[1..] == symbols_of(rest)
  prove code.leads_with(bits, width, symbols_of(found))
  prove code.is_match(found, bits, width)
}
