test "a paragraph runs from the right for a letter of any right-to-left writing, and no other" {
  scripts = """
    Adlm Arab Armi Avst Chrs Cprt Elym Gara Hatr Hebr Hung Khar Lydi Mand Mani Mend Merc Mero Narb
    Nbat Nkoo Orkh Ougr Palm Phli Phlp Phnx Prti Rohg Samr Sarb Sidt Sogd Sogo Syrc Thaa Yezi
    """
  right_to_left = Set.of(scripts.words().map(label => "{label}"))
  for code in 0..0x20000 {
    letter = Char.of(u32(code)) else continue
    if not unicode.is_letter(letter) { continue }

    // The tatweel, which stretches a word, belongs to several of them.
    expect runs_right_to_left("{letter}")
      == (right_to_left.has(unicode.script(letter).label) or letter == '\u{640}')
  }
}

test "each piece of a word that's broken across rows gets the whole word's direction" {
  expect isolate_words("a, \u{5d0}xy  z\u{5d1}", ["a, \u{5d0}", "x", "y z", "\u{5d1}"]) == [
    "a, \u{2067}\u{5d0}\u{2069}",
    "\u{2067}x\u{2069}",
    "\u{2067}y\u{2069} \u{2066}z\u{2069}",
    "\u{2066}\u{5d1}\u{2069}",
  ]
}
