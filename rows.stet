// Moves the bytes of one patch. Every write, read and direct copy comes down to these.

part of miptile

// Copies one patch's rows to another's, in another buffer.
inline fn copy_patch(edit to_buffer: [u8], to: Patch, from_buffer: [u8], from: Patch) {
  proved require to.is_like(from) and to.fits_in(to_buffer.size) and from.fits_in(from_buffer.size)
  claim to.has_received(to_buffer, old to_buffer, from, from_buffer)
  claim never panics

  from_rows = from_buffer[from.offset..]
  copy_rows(edit to_buffer[to.offset..], to.stride, from_rows, from.stride, to.rows, to.row_bytes)
}

// It's a single run if neither side has gaps between its rows. This is called for every patch, and
// takes plain numbers because they're quicker to pass than two patches.
simd fn copy_rows(
  edit to: [u8],
  to_stride: Size,
  from: [u8],
  from_stride: Size,
  rows: Size,
  size: Size,
) {
  if to_stride == size and from_stride == size {
    to[..rows * size].copy_from(from[..rows * size])
    return
  }

  // A row whose size is a constant takes a few vector moves, where any other takes a call, which
  // costs more than the moves if the row is short. These are the sizes that one to four vectors of
  // 32 bytes hold, and that narrow tiles often have: 16 pixels of 4 bytes make 64, and 32 pixels of
  // 3 bytes make 96. The list only affects speed.
  match size {
    32 => copy_each_row(edit to, to_stride, from, from_stride, rows, 32)
    64 => copy_each_row(edit to, to_stride, from, from_stride, rows, 64)
    96 => copy_each_row(edit to, to_stride, from, from_stride, rows, 96)
    128 => copy_each_row(edit to, to_stride, from, from_stride, rows, 128)
    else => copy_each_row(edit to, to_stride, from, from_stride, rows, size)
  }
}

inline fn copy_each_row(
  edit to: [u8],
  to_stride: Size,
  from: [u8],
  from_stride: Size,
  rows: Size,
  size: Size,
) {
  for row in 0..rows {
    to[row * to_stride..][..size].copy_from(from[row * from_stride..][..size])
  }
}

// Copies one patch's rows to another's, which may overlap them. It's a single run if neither has
// gaps between them.
simd fn move_patch(edit memory: [u8], to: Patch, from: Patch) {
  proved require can_move(to, from, memory.size)
  claim to.has_received(memory, old memory, from, old memory)
  claim never panics

  size = to.row_bytes
  if to.stride == size and from.stride == size {
    memory.copy_items(from.offset, to.offset, to.rows * size)
    return
  }

  for done in 0..to.rows {
    invariant are_rows_moved(to, from, done, memory, old memory)

    row = if to.offset > from.offset { to.rows - 1 - done } else { done }
    memory.copy_items(from.offset + row * from.stride, to.offset + row * to.stride, size)
  }
}
