// Names a part of a text, and copies it quickly.

// This many spare bytes follow a text, so that it can be read and copied in whole vectors.
pub const padding = 64

pub data Span { start: Size, end: Size }

pub fn Span.size(self) -> Size { @end - @start }

pub spec fn Span.bytes_of(self, text: [u8]) -> [u8] { bytes_in(text, @start, @end) }

pub spec fn bytes_in(bytes: [u8], start: Int, end: Int) -> [u8] {
  if 0 <= start <= end <= bytes.size { bytes[start..end] } else { [] }
}

pub fn text_of(text: [u8], span: Span) -> Text { text[span.start..span.end].utf8_lossy() }

// Adds part of a text that has padding. Copying too much and dropping the rest saves finding out
// how to copy just enough. `stride` is how much to copy at a time, up to the padding.
pub inline fn add_span(edit out: List<u8>, text: [u8], span: Span, stride: Size = 32) {
  claim out == old out + span.bytes_of(text) and span.bytes_of(text).size == span.end - span.start

  end = out.size + span.size()
  var at = span.start
  loop {
    invariant span.start <= at and out == old out + bytes_in(text, span.start, at)

    out.extend(text[at..at + stride])
    at += stride
    if at >= span.end { break }
  }

  out.truncate(end)
}
