// A line ends with LF, CR LF or, in files from older Macs, CR alone.

pub fn to_lf(text: Str) -> Text { text.replace("\r\n", "\n").replace("\r", "\n") }

pub fn count(text: [u8]) -> Size {
  var ends = 0
  for at, byte in text {
    if byte == '\n' or (byte == '\r' and text.get(at + 1) is not some('\n')) { ends += 1 }
  }

  ends
}
