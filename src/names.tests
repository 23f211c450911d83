// Tries every character of a kind, since a few samples only speak for their own language.

// The characters that \p{property} matches in a regular expression.
fn chars_with(property: Str) -> List<Char> {
  bounds = unicode.property_ranges(property) else panic("no such property")
  var chars = List<Char>()
  for range in bounds.chunks(2) {
    for code in range[0]..=range[1] { chars.push(Char.of(u32(code)) else panic("not a character")) }
  }

  chars
}

// The letters whose key changes with their case.
fn case_sensitive_letters(key: fn(Str) -> Text) -> List<Char> {
  chars_with("Cased_Letter")
    .filter(c => key("{c}") != key(unicode.upper("{c}")) or key("{c}") != key(unicode.lower("{c}")))
}

test "case never tells merchants apart" { expect case_sensitive_letters(merchant_key) == [] }

test "spaces, punctuation and what can't be seen never tell merchants apart" {
  chars = chars_with(each("White_Space", "Punctuation", "Default_Ignorable_Code_Point"))
  expect chars.filter(c => merchant_key("a{c}b") != "ab") == []
}

test "every accented letter of Europe and Vietnam is a plain one in a merchant's name" {
  letters = chars_with("Latin").filter(c => c is 'À'..='ž' | 'Ș'..='ț' | 'Ạ'..='ỹ')

  // Thorn is a letter in its own right.
  expect letters.filter(c => not merchant_key("{c}").is_ascii()) == ['Þ', 'þ']
}

test "every letter and vowel sign of these scripts tells merchants apart" {
  alphabetic = Set.of(chars_with("Alphabetic"))
  chars = chars_with(each("Devanagari", "Bengali", "Tamil", "Thai", "Khmer", "Myanmar"))
  expect chars.filter(c => alphabetic.has(c) and merchant_key("a{c}") == "a") == []
}

test "no two kana are the same in a merchant's name" {
  kana = chars_with("Katakana").filter(c => c is 'ァ'..='ヺ')
  expect Set.of(kana.map(c => merchant_key("{c}"))).size == kana.size
}

test "case never tells names apart" {
  expect case_sensitive_letters(text => Name(text).key) == []

  // Turkish pairs these differently from every other language.
  expect Name("İ") == Name("i") and Name("I") == Name("ı")
}

test "what can't be seen never tells names apart, and isn't a name" {
  invisible = chars_with("Default_Ignorable_Code_Point")
  expect invisible.filter(c => Name("{c}zoe{c}\u{308} {c} li{c}") != Name("Zoë Li")) == []
  expect invisible.filter(c => Name.read("{c}") is not none) == []
}

fn unstable_keys(texts: [Text]) -> List<Text> {
  texts.map(text => name_key(text)).filter(key => name_key(key) != key)
}

test "any letter or mark in a name that's saved reads back as the same name" {
  chars = chars_with(each("Cased", "Mark", "White_Space"))
  (before, after) = each(("", ""), ("i", "\u{307}"), ("", "\u{307}"), ("İ", ""), ("ı", "\u{301}"))
  expect unstable_keys(chars.map(c => "{before}{c}{after}")) == []
}

test "so does any short run of the letters and marks that folding changes" {
  chars = "iIıİﬁßΣǰ \u{307}\u{301}\u{323}\u{345}\u{34f}".char_list()
  var texts: List<Text> = [""]
  for _ in 0..4 { texts = texts.flat_map(text => chars.map(c => "{text}{c}")) }
  expect unstable_keys(texts) == []
}
