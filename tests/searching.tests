import chunkchain { Chain }
import ./helpers { chain_of, cut_up }

test "a needle is found across several seams" {
  chain = chain_of(["GET /\r", "\nHost: a\r", "\n", "\r", "\nbody"])
  expect chain.find_bytes("\r\n\r\n") == 14 and chain.find_bytes("\r\n\r\n", 15) is none
  expect chain.find('\n') == 6 and chain.find('\n', 7) == 15 and chain.find('z') is none
  expect chain.starts_with("GET /\r\nH") and not chain.starts_with("GET /\r\nh")
}

test "a start may be anywhere" {
  chain = chain_of(["ab", "c"])
  expect chain.find('a', Int.min_value()) == 0 and chain.find_bytes("bc", Int.min_value()) == 1
  expect chain.find('c', Int.max_value()) is none and chain.find_bytes("", Int.max_value()) is none
  expect chain.find_bytes("", 3) == 3 and chain.find_bytes("", 4) is none
  expect Chain().find_bytes("") == 0 and Chain().starts_with("") and not Chain().starts_with("a")
}

fn plain_find(flat: [u8], needle: [u8], start: Int) -> Int? {
  for at in 0..=flat.size {
    if at >= start and flat[at..].starts_with(needle) { return at }
  }

  none
}

fn check_searches(chain: Chain, flat: [u8], needle: [u8], start: Int) {
  expect chain.find_bytes(needle, start) == plain_find(flat, needle, start)
  expect chain.starts_with(needle) == flat.starts_with(needle)
  if needle is [byte] {
    expect chain.find(byte, start) == plain_find(flat, needle, start)
  }
}

// Spells a number's bits in two letters, after its leading 1, so 1..2^(n + 1) gives every word of
// up to n letters. With so few letters, partial matches often overlap.
fn word(number: Int) -> List<u8> {
  List.filled_by(number.bit_width() - 1, at => u8('a' + ((number >> at) & 1)))
}

test "every short needle, in every short text, with every set of seams" {
  flat = word(each(1..1 << 7))
  needles = List.filled_by(31, index => word(index + 1))
  for seams in 0..1 << max(flat.size - 1, 0) {
    chain = cut_up(flat, seams)
    for needle in needles { check_searches(chain, flat, needle, 0) }
  }
}

test "a needle that's taken from the text, from every start" (
  letters: u32,
  seams: Int,
  needle_start: u8,
  needle_size: u8,
) {
  flat = word(Int(letters) + (1 << 32))
  chain = cut_up(flat, seams)
  needle = flat[needle_start % 32..].first_items(needle_size % 16)
  for start in -1..=flat.size + 1 { check_searches(chain, flat, needle, start) }
}

// The near miss has the needle's first and last bytes, which are all that the scan compares.
test "a needle is found wherever it is in a long piece, with or without a near miss before it" {
  needle = each("\n", "\r\n", "\r-\n", "\r--------\n").bytes
  near_miss = each(none, 3, 70)
  seam = each(1, 128, 129, 130, 131, 139, 270)
  for at in [0, 1, 14, 63, 64, 65, 126, 127, 128, 129, 200, 260] {
    var flat = List.filled(270, u8('.'))
    if near_miss is some(miss) and needle.size > 2 {
      (flat[miss], flat[miss + needle.size - 1]) = ('\r', '\n')
    }

    flat[at..at + needle.size].copy_from(needle)
    var chain = chain_of([])
    for part in [flat[..seam], flat[seam..]] { chain.append_copy(part) }
    for start in [-1, 1, at, at + 1] { check_searches(chain, flat, needle, start) }
  }
}

test "a partial match that has to fall back twice at one byte" {
  expect chain_of(["abaa", "baba"]).find_bytes("ababa") == 3
}

// A text that's a start of the needle, any letter and then an end of the needle leaves a partial
// match of each length, and shows whether the search kept too much of it or too little.
test "every needle of up to seven letters, after each of its false starts" {
  needle = word(each(2..1 << 8))
  for matched in 0..needle.size {
    for resumed in 0..needle.size {
      for letter in ["a", "b"] {
        flat = concat([needle[..matched], letter, needle[resumed..]])
        expect cut_up(flat, seams: -1).find_bytes(needle) == plain_find(flat, needle, 0)
      }
    }
  }
}
