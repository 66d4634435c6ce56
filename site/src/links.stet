// Writes a room as the part of a link that follows the "#", and reads it back. That's "room=" and
// then, in base64, a CRC-32 and the JSON that it's the checksum of. Links that people have already
// sent depend on all of this.
import codec
import crc
import json
import ./made { Design }

const prefix = "room="

// A link that's `not_a_room` arrived whole, but holds something that this page can't read.
pub type BadLink = damaged | not_a_room

pub fn write(design: Design) -> Text { sealed(json.encode(design)) }

fn sealed(contents: [u8]) -> Text {
  var bytes = List<u8>()
  bytes.put_be32(crc.crc32(0, contents))
  bytes.extend(contents)
  "{prefix}{codec.base64_url(bytes)}"
}

// It's still meant as a link if it was cut off partway through the prefix.
pub fn is_link(fragment: Str) -> Bool {
  fragment.starts_with(prefix) or (not fragment.is_empty() and prefix.starts_with(fragment))
}

pub fn read(fragment: Str) -> Design {
  code = fragment.strip_prefix(prefix) else fail BadLink.damaged
  bytes = codec.from_base64_exact(code, codec.base64_url_safe) else fail BadLink.damaged
  checksum = bytes.be32(0) else fail BadLink.damaged
  if checksum != crc.crc32(0, bytes[4..]) { fail BadLink.damaged }
  json.try_decode<Design>(bytes[4..].utf8() else fail BadLink.not_a_room)
    else fail BadLink.not_a_room
}

// A link holds exactly the title and the forty squares that were shared.
pub proof fn reads_back(design: Design) {
  claim is_link(write(design)) and read(write(design)) == design
}
