// The books as JSON.
part of books

// Books from before the checksum have no `format` either. Later ones have both, so that they can't
// pass for those by losing one.
const format_without_checksum = 1
const format_with_checksum = 2

// The items are Runs and Accounts, except that the checksum leaves them as the JSON that they are.
data SavedBooks<RunItem: Owned, AccountItem: Owned> {
  format: Int = format_without_checksum,
  checksum: Text = "",
  runs: List<RunItem>,
  accounts: List<AccountItem>,
}

SavedBooks<RunItem: Json + Owned, AccountItem: Json + Owned> is Json

pub fn Books.to_json(self) -> Text {
  var saved = SavedBooks { format: format_with_checksum, runs: @runs, accounts: @accounts }
  saved.checksum = checksum_of(json.encode(saved)) catch _ { panic("an account is under 1 GiB") }
  json.pretty(json.encode(saved)) + "\n"
}

pub fn Books.from_json(source: [u8]) -> Books fails DamagedBooks | json.Error {
  SavedBooks { format, checksum, runs, accounts } =
    json.decode_saved<SavedBooks<Run, Account>>(source)
  books = Books { runs, accounts }
  books.check_figures()
  is_intact = if format == format_without_checksum {
    checksum == ""
  } else {
    format == format_with_checksum and checksum == checksum_of(source)
  }

  if not is_intact { fail DamagedBooks { employee: none } }
  books
}

// This goes by the JSON's value, so layout doesn't matter. Decoded books wouldn't do, since they
// forget some changes, and are written differently once a type gains a field.
fn checksum_of(books_json: [u8]) -> Text fails json.Error {
  saved = json.decode<SavedBooks<RawJson, RawJson>>(books_json)
  var sum: u64 = 0

  // They're taken one at a time because `normalize` takes at most 1 GiB.
  for item in saved.runs + saved.accounts { sum = crc.crc64(sum, json.normalize(item.text())) }
  sum.hex(16)
}
