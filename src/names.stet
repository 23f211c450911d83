// Names as people type them. A rule that compared spellings could be dodged with another spelling.
import text_search
import unicode

// A person, city, grade, category or approver, without regard to case or spacing.
pub type Name { pub readonly key: Text }

pub Name is Ordered

Name is Shown {
  fn text(self) -> Text { @key }
}

pub Name is FromText {
  misfit = "must be a name that isn't blank"

  fn read(text: Str) -> Name? {
    key = unicode.words(unicode.name_key(text)).join(" ")
    if key.is_empty() { none } else { Name { key } }
  }
}

// For a name that's known not to be blank. Use `read` for one from outside.
pub fn Name.new(text: Str) -> Name { Name.read(text) else panic("a name can't be blank") }

// Tills print one merchant's name in many ways, so this keeps only what spells it, without accents.
pub fn merchant_key(merchant: Str) -> Text {
  var key = ""
  for c in text_search.fold(unicode.fold_full(unicode.nfkd(merchant))).chars {
    if is_spelling(c) { key.push_char(c) }
  }

  key
}

// A mark that's left once the accents are gone is a vowel or a consonant, as in Hindi or Japanese.
fn is_spelling(c: Char) -> Bool {
  is_mark = unicode.category(c) is :nonspacing_mark | :spacing_mark
  (unicode.is_letter(c) or unicode.is_digit(c) or is_mark) and not unicode.is_default_ignorable(c)
}

expect Name(" New\u{a0} YORK ") == Name("new york")
expect Name("Zoe\u{308}") == Name("ZOË")
expect Name("Zoe") != Name("Zoë")
expect Name.read(" \t") is none
expect merchant_key("Joe’s Café") == merchant_key("JOES CAFE.")
expect merchant_key("Pier 39") != merchant_key("Pier 17")
expect merchant_key("すし 銀座") == "すし銀座"
