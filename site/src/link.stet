// A table, packed into the part of an address that follows the #. That's never sent to a server.
import codec
import ./rules/ledger { Ledger }
import ./rules/table_text { read_table, write_table }

pub const prefix = "table-"

// The length goes first. Otherwise a link that was cut short might read as a shorter table.
pub fn pack(ledger: Ledger) -> Text {
  text = write_table(ledger)
  "{prefix}{text.size}-{codec.base64_url(text)}"
}

pub fn unpack(fragment: Str) -> Ledger? {
  (size, encoded) = (try fragment.strip_prefix(prefix)).cut('-')
  bytes = try codec.from_base64(try encoded)
  if size.to_int() != bytes.size { return none }
  read_table(try bytes.utf8()) catch _ { return none }
}
