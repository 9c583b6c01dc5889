// Lemmas for the claims in lexicon.stet.
part of lexicon

// More pieces move none of those before them.
proof fn offsets_stay(shapes: [Shape], more: [Shape]) {
  claim every rank in 0..shapes.size + 1 {
    offset_of(shapes + more, rank) == offset_of(shapes, rank)
  }
}

proof fn pieces_grow(bytes: [u8], shapes: [Shape], shape: Shape, text: [u8]) {
  spec all = shapes + [shape]

  require bytes.size == offset_of(shapes, shapes.size), shape.size == text.size

  claim every rank in 0..shapes.size { offset_of(all, rank) == offset_of(shapes, rank) }
  claim has_piece(bytes + text, all, shapes.size, text)
    and offset_of(all, all.size) == bytes.size + text.size
}

spec fn Span.has(self, shapes: [Shape], rank: Int) -> Bool {
  @first <= rank < @end
    and shapes.get(rank) == @shape
    and offset_of(shapes, rank) == @at + (rank - @first) * @shape.size
}

spec fn SmallSpan.is_like(self, span: Span) -> Bool {
  @end == span.end
    and if @origin.columns > 0 {
      @origin.size == span.shape.size
        and @origin.columns == span.shape.columns
        and @origin.at == span.at - Int(span.first) * span.shape.size
    }
}

// Whether the spans have all the shapes in order, and no hint is beyond a rank of its slot.
spec fn are_spans_of(spans: [Span], hints: [u32], shapes: [Shape]) -> Bool {
  opaque

  (spans.last()?.end else 0) == shapes.size
    and (every i, span in spans {
      span.first == if i == 0 { 0 } else { spans[i - 1].end }
    })
    and (every span in spans {
      every rank in span.first..span.end { span.has(shapes, rank) }
    })
    and hints.size
      == (if spans.last() is some(last) and last.end > 0 { slot_of(last.end - 1) + 1 } else { 0 })
    and every slot, hint in hints {
      spans.get(hint) is some(span) and (span.first == 0 or slot_of(span.first - 1) < slot)
    }
}

proof fn run_is_even(shapes: [Shape], run: Run, count: Int) {
  spec all = shapes + range_list(0, run.count).map(_ => run.shape)

  require 0 <= count <= run.count
  decreases count

  claim offset_of(all, shapes.size + count) == offset_of(all, shapes.size) + count * run.shape.size

  if count > 0 { run_is_even(shapes, run, count - 1) }
}

proof fn spans_grow(
  old_spans: [Span],
  old_hints: [u32],
  shapes: [Shape],
  run: Run,
  spans: [Span],
  hints: [u32],
) {
  spec more = range_list(0, run.count).map(_ => run.shape)
  spec new = spans[old_spans.size]

  require are_spans_of(old_spans, old_hints, shapes), run.count > 0
  require spans.size == old_spans.size + 1, old_spans.is_prefix_of(spans)
  require new.first == shapes.size, new.end == shapes.size + run.count, new.shape == run.shape
  require new.at == offset_of(shapes, shapes.size)
  require hints.size == max(old_hints.size, slot_of(new.end - 1) + 1), old_hints.is_prefix_of(hints)
  require every slot in old_hints.size..hints.size { hints[slot] == old_spans.size }

  claim are_spans_of(spans, hints, shapes + more)
  claim offset_of(shapes + more, new.end) == new.at + run.count * run.shape.size

  offsets_stay(shapes, more)
  prove every rank in new.first..new.end { new.has(shapes + more, rank) } by {
    run_is_even(shapes, run, rank - new.first)
  }
}
