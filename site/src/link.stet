// A league, packed into the part of an address that follows the #. That's never sent to a server.
import codec
import ./rules/league { League }
import ./rules/table_text { read_table, write_table }

pub const prefix = "table-"

// The length goes first. Otherwise a link that was cut short might read as a shorter table.
pub fn pack(league: League) -> Text {
  text = write_table(league)
  "{prefix}{text.size}-{codec.base64_url(text)}"
}

pub fn unpack(fragment: Str) -> League? {
  (size, encoded) = (try fragment.strip_prefix(prefix)).cut('-')
  bytes = try codec.from_base64(try encoded)
  if size.to_int() != bytes.size { return none }
  read_table(try bytes.utf8()) catch _ { return none }
}
