// Writes bytes as text that's safe in an address, and that shows if it's been damaged on the way.
import codec
import crc

const checksum_size = 8

pub fn seal(bytes: [u8]) -> Text {
  claim unseal(result) == bytes
  claim 3 * (result.size - checksum_size) <= 4 * bytes.size + 8

  body = codec.base64_with(bytes, codec.base64_url_safe)
  body + checksum(body)
}

// This is none unless the text is exactly what `seal` writes for some bytes.
pub fn unseal(text: [u8]) -> List<u8>? {
  if text.size < checksum_size { return none }
  end = text.size - checksum_size
  if text[end..] != checksum(text[..end]).bytes { return none }
  codec.from_base64_exact(text[..end], codec.base64_url_safe)
}

// It's taken of the text, and not of the bytes, so that a changed character is one changed byte.
fn checksum(body: [u8]) -> Text { codec.hex(crc.crc32(0, body).be_bytes()) }

// Any one changed byte is noticed.
pub proof fn shows_change(text: [u8], changed: [u8], at: Int) {
  require unseal(text) is not none and 0 <= at < text.size
  require changed.size == text.size and changed[at] != text[at]
  require changed == text.with_item_at(at, changed[at])
  claim unseal(changed) is none

  end = text.size - checksum_size
  if at < end { crc.crc32_shows_change(0, text[..end], at, changed[at]) }
}
