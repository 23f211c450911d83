// Names as people type them. A rule that compared spellings could be dodged with another spelling.
import text_search
import unicode

// A person, city, grade, category or approver, without regard to case, spacing or what's invisible.
pub type Name { pub readonly key: Text }

pub Name is Ordered

Name is Shown {
  fn text(self) -> Text { @key }
}

pub Name is FromText {
  misfit = "must be a name that isn't blank"

  fn read(text: Str) -> Name? {
    key = name_key(text)
    if key.is_empty() { none } else { Name { key } }
  }
}

// Texts are the same name if their keys are equal. A blank one's is empty.
pub fn name_key(text: Str) -> Text {
  key = folded(text)

  // A name is saved as its key, which has to read back as itself. An i can still have a dot above
  // it here, if it had two or was part of a ligature.
  if key.contains("i\u{307}") { folded(without_dots_on_i(key)) } else { key }
}

fn without_dots_on_i(text: Str) -> Text {
  var plain = ""
  for c in text.chars {
    if c != '\u{307}' or not plain.ends_with("i") { plain.push_char(c) }
  }

  plain
}

fn folded(text: Str) -> Text {
  unicode.words(unicode.name_key(with_plain_i(visible(text)))).join(" ")
}

// Pasted text can hold soft hyphens and direction marks, which nobody who checks it would see.
fn visible(text: Str) -> Text {
  var seen = ""
  for c in text.chars {
    if not unicode.is_default_ignorable(c) { seen.push_char(c) }
  }

  seen
}

// Turkish pairs İ with i and I with ı, so case can only be ignored if all four are one letter.
fn with_plain_i(text: Str) -> Text {
  unicode.lower(unicode.nfc(text)).replace("ı", "i").replace("i\u{307}", "i")
}

// For a name that's known not to be blank. Use `read` for one from outside.
pub fn Name.new(text: Str) -> Name { Name.read(text) else panic("a name can't be blank") }

// Tills print one merchant's name in many ways, so this keeps only what spells it, without accents.
pub fn merchant_key(merchant: Str) -> Text {
  var key = ""
  for c in text_search.fold(unicode.fold_full(unicode.nfkd(visible(merchant)))).chars {
    if is_spelling(c) { key.push_char(c) }
  }

  key
}

// What tells one city from another. Their names match as merchants' do.
pub type City { key: Text }

pub City is Ordered

pub fn City.new(name: Name) -> City { City { key: merchant_key(name.key) } }

// A mark that's left once the accents are gone is a vowel or a consonant, as in Hindi or Japanese.
fn is_spelling(c: Char) -> Bool {
  is_mark = unicode.category(c) is :nonspacing_mark | :spacing_mark
  unicode.is_letter(c) or unicode.is_digit(c) or is_mark
}

expect Name(" New\u{a0} YORK ") == Name("new york")
expect Name("Zoe\u{308}") == Name("ZOË")
expect Name("Zoe") != Name("Zoë")
expect Name.read(" \t") is none
expect merchant_key("Joe’s Café") == merchant_key("JOES CAFE.")
expect merchant_key("Pier 39") != merchant_key("Pier 17")
expect merchant_key("すし 銀座") == "すし銀座"
expect City(Name("St. Gallen")) == City(Name("ST-GALLEN"))
