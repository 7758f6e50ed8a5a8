// The terms that every walk's loops use to say how far they've got.

part of miptile

// How far a walk has got: all the rows that it met before those from `top` to `bottom`, and in
// those, the bytes that it met before `edge`. These count from the area's top left corner.
spec data Progress { heading: Heading, top: Int, bottom: Int, edge: Int }

spec fn Progress.has(self, x: Int, y: Int) -> Bool {
  if y < @top { return not @heading.is_up }
  if y >= @bottom { return @heading.is_up }
  if @heading.is_left { x >= @edge } else { x < @edge }
}

// A walk upward ends above row 0.
spec fn all_done() -> Progress {
  Progress { heading: Heading { is_up: true, is_left: false }, top: 0, bottom: 0, edge: 0 }
}

// These two take the level's own rows and columns, as a walk's cuts have them.
spec fn Area.at_row(self, heading: Heading, row: Int) -> Progress {
  Progress { heading, top: row - @top, bottom: row - @top, edge: 0 }
}

spec fn Area.at_column(self, heading: Heading, rows: Span, column: Int) -> Progress {
  edge = (column - @left) * @block_bytes
  Progress { heading, top: rows.start - @top, bottom: rows.end - @top, edge }
}

spec fn Patch.progress_before(self, heading: Heading) -> Progress {
  edge = if heading.is_left { @bytes_from_left + @row_bytes } else { Int(@bytes_from_left) }
  Progress { heading, top: @rows_from_top, bottom: @rows_from_top + @rows, edge }
}

spec fn Patch.progress_after(self, heading: Heading) -> Progress {
  edge = if heading.is_left { Int(@bytes_from_left) } else { @bytes_from_left + @row_bytes }
  Progress { ..@progress_before(heading), edge }
}

// Whether no multiple of `step` cuts a span, which isn't empty.
spec fn Span.is_uncut(self, step: Count) -> Bool {
  @start < @end and @start / step == (@end - 1) / step
}

// Whether a span is one that these cuts may give.
spec fn Cuts.has(self, span: Span) -> Bool {
  @at <= span.start and span.end <= @end and span.is_uncut(@step)
}

// Whether these are the cuts that are left once a span is taken from one end of `before`.
spec fn Cuts.follows(self, before: Cuts, span: Span, is_backward: Bool) -> Bool {
  before.has(span)
    and @step == before.step
    and if is_backward {
      @at == before.at and @end == span.start and span.end == before.end
    } else {
      span.start == before.at and @at == span.end and @end == before.end
    }
}

// Whether these cuts are what's left of a walk over `from` and `to`.
spec fn PairedCuts.is_rest_of(self, from: Cuts, to: Cuts, is_backward: Bool) -> Bool {
  @is_backward == is_backward
    and @from.step == from.step
    and @to.step == to.step
    and @from.at - from.at == @to.at - to.at
    and to.at <= @to.at <= @to.end <= to.end
    and if is_backward { @to.at == to.at } else { @to.end == to.end }
}

spec fn PairedCuts.length(self) -> Int { @to.end - @to.at }

// The destination's row or column that a walk has got to.
spec fn PairedCuts.edge(self) -> Int {
  if @is_backward { @to.end } else { @to.at }
}
