// What follows the `#` in a link to a level.
import codec
import crc
import json
import ./design { Design }

// It ends with a checksum, so that a link that's cut or mistyped can't be some other level's.
pub fn write_link(design: Design) -> Text {
  encoded = codec.base64_url(json.encode(design))
  "{encoded}.{checksum(encoded)}"
}

// This is none if the link is damaged, or its level is past the limits.
pub fn read_link(text: Str) -> Design? {
  (encoded, some(sum)) = text.cut('.') else return none
  if sum != checksum(encoded) { return none }
  bytes = try codec.from_base64_exact(encoded, codec.base64_url_safe)
  json.try_decode<Design>(try bytes.utf8())
}

fn checksum(encoded: Str) -> Text { "{crc.crc32(0, encoded)}" }

// A link opens exactly the level that was shared.
pub proof fn opens_what_was_shared(design: Design) { claim read_link(write_link(design)) == design }
