// Cuts an area into patches, wherever it crosses tiles.
//
// A write, a read, a direct copy and a list of pages all walk their area in the same way. They take
// each span of rows in turn, and in that each span of columns, and deal with the patch they make.

part of miptile

// A part of an area whose rows are evenly spaced in a buffer, `stride` bytes apart.
type Patch {
  offset: Size,
  stride: Size,
  row_bytes: Size,
  rows: Size,

  // How far it is from the area's top left corner.
  bytes_from_left: Size,
  rows_from_top: Size,
}

// If tiles are one row high, or only one fits across, the level is really just plain rows.
fn Level.is_plain(self) -> Bool {
  claim result == @has_plain_rows()

  @tile.height == 1 or @tile.width == @pitch
}

// No level is wider or higher than this, so it's a step that cuts nothing.
const uncut = max_size

// Each span of rows and each span of columns make a patch. With the rows as the outer loop, the
// patches go from the lowest offset to the highest.
inline fn Area.row_spans(self) -> Cuts {
  at = if @is_empty() { @bottom } else { @top }
  Cuts { at, end: @bottom, step: if @level.is_plain() { uncut } else { @level.tile.height } }
}

inline fn Area.column_spans(self) -> Cuts {
  Cuts { at: @left, end: @right, step: if @level.is_plain() { uncut } else { @level.tile.width } }
}

inline fn Area.patch(self, rows: Span, columns: Span) -> Patch {
  proved require @has_spans(rows, columns)
  claim @has_patch(result) and result.stride == @level.patch_pitch() * @block_bytes
  claim result.rows_from_top == rows.start - @top and result.rows == rows.end - rows.start
  claim result.bytes_from_left == (columns.start - @left) * @block_bytes
  claim result.bytes_from_left + result.row_bytes == (columns.end - @left) * @block_bytes
  claim never panics

  proof patch_fits(self, rows, columns)
  pitch: Count = if @level.is_plain() { @level.pitch } else { @level.tile.width }
  patch = Patch {
    offset: @layer_start + @level.index_of(columns.start, rows.start) * @block_bytes,
    stride: pitch * @block_bytes,
    row_bytes: (columns.end - columns.start) * @block_bytes,
    rows: rows.end - rows.start,
    bytes_from_left: (columns.start - @left) * @block_bytes,
    rows_from_top: rows.start - @top,
  }

  prove every y in patch.rows_from_top..patch.rows_from_top + patch.rows {
    every x in patch.bytes_from_left..patch.bytes_from_left + patch.row_bytes {
      @offset_at(x, y) == patch.offset_at(x, y)
    }
  } by {
    offset_in_patch(self, rows, columns, x, y)
  }

  patch
}

// Which way a walk goes. Only a copy within one memory ever goes up or to the left.
data Heading { is_up: Bool, is_left: Bool }

// Down and to the right.
const forward = Heading { is_up: false, is_left: false }

// Some of a level's rows, or some of its columns. It doesn't include the end.
type Span { start: Size, end: Size }

// The spans that a range is cut into at each multiple of `step`. None is empty.
type Cuts { at: Size, end: Size, step: PowerOfTwo }

Cuts is Iterator {
  inline fn next(edit self) -> Span? {
    claim @end == old @end and @step == old @step
    claim if result is some(span) {
      span.start == old @at
        and span.end == @at <= @end
        and span.is_uncut(@step)
        and (@at == @end or @at % @step == 0)
    } else {
      @at == old @at >= @end
    }

    if @at >= @end { return none }
    @take_first(@first_length())
  }
}

// These two return the length of the span at each end.
inline fn Cuts.first_length(self) -> Count {
  proved require @at < @end
  claim result == min(@step - @at % @step, @end - @at)

  last_before_cut = @at | (@step - 1)
  prove last_before_cut == @at - (@at & (@step - 1)) + @step - 1
  min(last_before_cut + 1, @end) - @at
}

inline fn Cuts.last_length(self) -> Count {
  proved require @at < @end

  min(((@end - 1) & (@step - 1)) + 1, @end - @at)
}

// These two remove that span, or a part of it, and return it.
inline fn Cuts.take_first(edit self, length: Count) -> Span {
  proved require length <= @end - @at and length <= @step - @at % @step
  claim @follows(old self, result, false) and result.end - result.start == length

  span = Span { start: @at, end: @at + length }
  @at = span.end
  span
}

inline fn Cuts.take_last(edit self, length: Count) -> Span {
  proved require length <= @end - @at and length <= (@end - 1) % @step + 1
  claim @follows(old self, result, true) and result.end - result.start == length

  @end -= length
  Span { start: @end, end: @end + length }
}

// The same rows, or the same columns, of a copy's source and its destination.
type PairedSpans { from: Span, to: Span }

// The spans that two ranges of one length are cut into, wherever either of them has a cut.
type PairedCuts { from: Cuts, to: Cuts, is_backward: Bool }
  claim @from.end - @from.at == @to.end - @to.at

inline fn PairedCuts.new(from: Cuts, to: Cuts, is_backward: Bool) -> PairedCuts {
  proved require from.end - from.at == to.end - to.at

  PairedCuts { from, to, is_backward }
}

PairedCuts is Iterator {
  inline fn next(edit self) -> PairedSpans? {
    claim @is_backward == old @is_backward
    claim if result is some(spans) {
      @from.follows(old @from, spans.from, @is_backward)
        and @to.follows(old @to, spans.to, @is_backward)
    } else {
      @from == old @from and @to == old @to and @to.at >= @to.end
    }

    if @from.at >= @from.end { return none }
    if @is_backward {
      length = min(@from.last_length(), @to.last_length())
      PairedSpans { from: @from.take_last(length), to: @to.take_last(length) }
    } else {
      length = min(@from.first_length(), @to.first_length())
      PairedSpans { from: @from.take_first(length), to: @to.take_first(length) }
    }
  }
}
