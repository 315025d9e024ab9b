// Keeps zero bytes out of a write's payload, by storing each as 0xfc, which UTF-8 never uses.
//
// A tear can leave the start of a header just before a caption's text, as when an erased sector
// reads as 0xff. But every header ends in a zero, so the text can't supply the rest.
//
// Older disks hold their zeros as they are, so a reader has to accept both forms.

must only panic explicitly

// The bytes that a payload stands for.
pub spec fn restored(bytes: [u8]) -> List<u8> {
  opaque

  bytes.map(byte => if byte == 0xfc { 0 } else { byte })
}

pub fn hide(bytes: [u8]) -> List<u8> {
  claim not result.has(0)
  claim result.has(0xff) == bytes.has(0xff)
  claim bytes.has(0xfc) or restored(result) == bytes

  bytes.map(byte => if byte == 0 { 0xfc } else { byte })
}

pub fn restore(bytes: [u8]) -> List<u8> {
  claim result == restored(bytes)

  bytes.map(byte => if byte == 0xfc { 0 } else { byte })
}
