// A list whose older pages are packed into as few bits as their numbers need. A bench keeps every
// part that was ever added, and most are never touched again.
//
// A packed item can be read where it is. Changing one opens its page again. Pages are only packed
// as new ones are added, so all that work comes to a constant for each item that's pushed.

const page_size = 512
const open_pages = 8  // This many are left open.

// A field packs best if its values are 0 or else close together.
pub trait Packable<n> {
  fields(self) -> [u32; n] uses nothing
  from_fields(fields: [u32; n]) -> Self uses nothing
}

// A field is kept as 0 if it's 0, and otherwise as how far it is above `base`.
type Column { base: u32, width: u8 }

// A full page, a column at a time. The values have no gaps between them, and start from the low bit
// of each byte.
type Packed<n> { columns: [Column; n], bits: List<u8> }

type Page<T: Plain, n> = open(List<T>) | packed(Packed<n>)

pub type Shelf<T: Plain + Packable<n>, n> {
  pages: List<Page<T, n>> = [],
  opened: Deque<Size> = Deque(),  // The full pages that are open, oldest first.
  pub readonly size: Size = 0,
}

pub fn Shelf.new() -> Shelf<T, n> { Shelf {} }

pub inline fn Shelf.push(edit self, item: T) {
  if @size % page_size == 0 { @add_page() }
  @open_page(@size / page_size).push(item)
  @size += 1
}

pub inline fn Shelf.get(self, index: Size) -> T {
  match @pages[index / page_size] {
    :open(items) => items[index % page_size]
    :packed(packed) => unpack<T, n>(packed, index % page_size)
  }
}

pub fn Shelf.open(edit self, index: Size) -> edit T {
  @open_page(index / page_size)[index % page_size]
}

fn Shelf.open_page(edit self, page: Size) -> edit List<T> {
  if @pages[page] is :packed(_) { @reopen(page) }
  if edit @pages[page] is :open(items) { items } else { panic("the page is open") }
}

fn Shelf.reopen(edit self, page: Size) {
  :packed(packed) = @pages[page] else return
  @pages[page] = :open(List.filled_by(page_size, row => unpack<T, n>(packed, row)))
  @opened.push_back(page)
}

// Packs two pages for each new one, so that it catches up with those that were opened again.
fn Shelf.add_page(edit self) {
  if @pages.size > 0 { @opened.push_back(@pages.size - 1) }
  @pages.push(:open([]))
  for _ in 0..min(@opened.size - open_pages, 2) {
    page = @opened.pop_front() else panic("there are too many open pages")
    var items = @open_page(page).take()
    @pages[page] = :packed(pack<T, n>(items))
    items.clear()
    @pages[@pages.size - 1] = :open(items)  // The new page reuses the memory.
  }
}

fn pack<T: Plain + Packable<n>, n>(items: [T]) -> Packed<n> {
  require items.size == page_size

  var values = [[u32(0); page_size]; n]
  for row, item in items {
    fields = item.fields()
    for k in 0..n { values[k][row] = fields[k] }
  }

  var columns = [Column { base: 0, width: 0 }; n]
  for k in 0..n { columns[k] = column_for(values[k]) }

  var bits = List.filled(columns.sum(byte_size), u8(0)), start = 0
  for k, column in columns {
    if column.width > 0 { write_column(values[k], column, edit bits[start..]) }
    start += byte_size(column)
  }

  Packed { columns, bits }
}

simd fn column_for(values: [u32; page_size]) -> Column {
  var base = u32.max_value(), highest: u32 = 0
  for value in values {
    base = min(base, value -% 1)  // A 0 wraps around, and so doesn't count.
    highest = max(highest, value)
  }

  if highest == 0 { return Column { base: 0, width: 0 } }
  Column { base, width: u8((highest - base).bit_width()) }
}

fn byte_size(column: Column) -> Int { Int(column.width) * (page_size / 8) }

fn write_column(values: [u32; page_size], column: Column, edit out: [u8]) {
  var at = 0, word: u64 = 0, word_width = 0
  for value in values {
    word |= u64(value.saturating_sub(column.base)) << word_width
    word_width += column.width
    if word_width >= 32 {
      out.store_le32(at, u32.wrap(word))
      at += 4
      word >>= 32
      word_width -= 32
    }
  }
}

fn unpack<T: Plain + Packable<n>, n>(packed: Packed<n>, row: Int) -> T {
  var fields = [u32(0); n], start = 0
  for k, column in packed.columns {
    at = row * column.width
    word = packed.bits[start + at / 8..].load_le64_padded() >> (at % 8)
    code = u32(word & ((u64(1) << column.width) - 1))
    fields[k] = if code == 0 { 0 } else { code + column.base }
    start += byte_size(column)
  }

  T.from_fields(fields)
}
