// The checksum by which saved books show that they've been altered.
import crc
import json { Json, RawJson }

data Contents { runs: List<RawJson>, accounts: List<RawJson> }

Contents is Json

// This goes by the JSON's value, so layout doesn't matter. Decoded books wouldn't do, since they
// forget some changes, and are written differently once a type gains a field.
pub fn checksum_of(books_json: [u8]) -> Text fails json.Error {
  Contents { runs, accounts } = json.decode<Contents>(books_json)
  var sum: u64 = 0

  // They're taken one at a time because `normalize` takes at most 1 GiB.
  for item in runs + accounts { sum = crc.crc64(sum, json.normalize(item.text())) }
  sum.hex(16)
}
