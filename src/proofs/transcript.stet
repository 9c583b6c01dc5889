// Lemmas for the claims in transcript.stet.
part of transcript

// Writing later bits leaves the tokens that have been written.
proof fn stays_written(encoder: Encoder, before: [u8], bytes: [u8], source: Source, count: Int) {
  require encoder.has_written(before, source, count)
  require agree_before(before, bytes, encoder.offset_after(source, count))
  decreases count
  claim encoder.has_written(bytes, source, count)

  unfold encoder.has_written(before, source, count)
  unfold encoder.has_written(bytes, source, count)
  if count > 0 {
    (start, end) = (encoder.offset_after(source, count - 1), encoder.offset_after(source, count))
    cell = encoder.cell(source.gap(count - 1), source.spelling(count - 1))
    stays_written(encoder, before, bytes, source, count - 1)
    bits.same_number(before, bytes, end, start, cell.width)
    if cell.needs_gap {
      bits.same_number(before, bytes, end, start + cell.width, encoder.gap_width)
    }
  }
}

spec fn has_landmarks(
  text: Transcript,
  bytes: [u8],
  landmarks: [(Size, Size)],
  count: Int,
) -> Bool {
  0 <= count <= landmarks.size
    and every number in 0..count { text.landmark(bytes, number) == landmarks[number] }
}

proof fn landmarks_stay(
  text: Transcript,
  before: [u8],
  bytes: [u8],
  landmarks: [(Size, Size)],
  count: Int,
) {
  spec start = 8 * text.bit_size.ceil_div(8)
  spec width = text.offset_width() + text.line_width()

  require has_landmarks(text, before, landmarks, count),
    agree_before(before, bytes, start + count * width)

  claim has_landmarks(text, bytes, landmarks, count)

  prove every number in 0..count {
    text.landmark(bytes, number) == text.landmark(before, number)
  } by {
    at = start + number * width
    prove 0 <= at and at + width <= start + count * width
    bits.same_number(before, bytes, start + count * width, at, text.offset_width())
    bits.same_number(
      before,
      bytes,
      start + count * width,
      at + text.offset_width(),
      text.line_width(),
    )
    unfold text.landmark(bytes, number)
    unfold text.landmark(before, number)
  }
}
