// Reads one unsigned number, by choosing among the things that its words could be.

import big { Integer, Nat }
import ./decimals { read_decimals }
import ./fraction { Fraction }
import ./mixed { is_quantity_at, after_of_a, read_with_tail, with_scales }
import ./ratios { is_proper, read_ratio_of, read_unit_ratio }
import ./reading { Reading, is_all_read, is_within, reads_back }
import ./skipped { begins_skipped_mixed }
import ./sum { total_of }
import ./tokens { Tokens }
import ./whole { Whole, is_standard_from, read_whole }

pub fn read_quantity(tokens: Tokens, start: Size) -> Reading? {
  claim is_within(result, tokens, start) and is_quantity_at(result, tokens, start)
  claim reads_back(result, tokens, start)

  match tokens.at(start) {
    :portion(size) => read_lone_portion(size, tokens, start)
    :ratio_numeral(value) => with_scales(tokens, Reading { value, kind: :fraction, end: start + 1 })
    :decimal_numeral(value) =>
      with_scales(tokens, Reading { value, kind: :decimal, end: start + 1 })
    :point => with_scales(tokens, try read_decimals(tokens, start, follows_whole: false))
    :oh => with_scales(tokens, try read_decimals(tokens, start + 1, follows_whole: true))
    _ if begins_skipped_mixed(tokens, start) => none
    else => read_counted(tokens, start)
  }
}

// Reads a number that begins with a whole number or with "a".
fn read_counted(tokens: Tokens, start: Size) -> Reading? {
  claim is_within(result, tokens, start) and is_quantity_at(result, tokens, start)
  claim reads_back(result, tokens, start)

  whole = read_whole(tokens, start, :ordinal)
  if read_unit_ratio(tokens, start) is some(ratio) and is_meant(ratio, whole, tokens, start) {
    return with_scales(tokens, ratio)
  }

  read_from_whole(tokens, try whole)
}

// "Half" is a number by itself, but "quarter" is more often three months or a coin.
fn read_lone_portion(size: u64, tokens: Tokens, start: Size) -> Reading? {
  require start < tokens.size()
  proved require tokens.at(start) == :portion(size)
  claim is_within(result, tokens, start) and is_quantity_at(result, tokens, start)

  // "Last quarter a million joined" has no fraction.
  if size != 2 and tokens.at(start + 1) is :article { return none }

  value = try Fraction.of(Integer.from_int(1), Nat.from_u64(size))
  is_of_something = tokens.at(after_of_a(tokens, start + 1)) is :cardinal(:scale(_)) | :group(_)
  if size != 2 and not is_of_something { return none }
  with_scales(tokens, Reading { value, kind: :fraction, end: start + 1 })
}

// Decides whether words that could be one part of something are that, and not an ordinal.
fn is_meant(ratio: Reading, whole: Whole?, tokens: Tokens, start: Size) -> Bool {
  (last, next) = (ratio.end - 1, tokens.at(ratio.end))
  if tokens.at(last) is :portion(_) { return true }

  // "The one hundredth day" has an ordinal. "One-hundredth" and "one hundredth of it" don't.
  if whole is some(ordinal) and ordinal.ends_in(tokens, :ordinal) {
    return ordinal.sum.pieces.size == 1 and (tokens.is_hyphenated(last) or next is :of)
  }

  // "A third party" has an ordinal.
  tokens.at(start) is not :article or next is not :other_word | :determiner | :between | :month
}

fn read_from_whole(tokens: Tokens, whole: Whole) -> Reading {
  proved require whole.is_read_from(tokens) and whole.has_value_of_words(tokens)
  proved require whole.ends_in(tokens, :cardinal) or whole.ends_in(tokens, :ordinal)
  claim whole.start() < result.end <= tokens.size()
    and is_quantity_at(result, tokens, whole.start())
  claim if whole.end == tokens.size()
      and is_standard_from(tokens, whole.start())
      and whole.ends_in(tokens, :cardinal) {
    is_all_read(result, tokens, total_of(whole.sum.pieces)) and result.kind == :cardinal
  }

  if whole.ends_in(tokens, :ordinal) { return whole.reading(:ordinal) }

  // "Two hundred and five thousandths" is a proper fraction, so its "and" is in the numerator.
  ratio = read_ratio_of(whole, tokens)
  if ratio is some(proper) and is_proper(proper.value) { return with_scales(tokens, proper) }
  if read_with_tail(tokens, whole) is some(mixed) { return mixed }
  if ratio is some(improper) { return with_scales(tokens, improper) }
  whole.reading(:cardinal)
}
