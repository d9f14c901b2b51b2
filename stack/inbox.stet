// Holds events until the program reads them. They usually come a tick's worth at a time and are all
// read, so a list that's emptied now and then does less work than a ring would.

pub type Inbox<T: Plain> { items: List<T> = [], read_count: Size = 0 }

pub fn Inbox.new() -> Inbox<T> { Inbox {} }

pub inline fn Inbox.size(self) -> Int { @items.size - @read_count }

pub inline fn Inbox.push(edit self, item: T) { @items.push(item) }

pub inline fn Inbox.pop(edit self) -> T? {
  if @read_count >= @items.size { return none }
  @read_count += 1
  @items[@read_count - 1]
}

pub inline fn Inbox.peek_second(self) -> T? { @items.get(@read_count + 1) }

// Frees the room of the items that have been read, once they're at least half of them.
pub inline fn Inbox.tidy(edit self) {
  if @read_count == @items.size {
    @items.clear()
    @read_count = 0
  } else if @read_count >= @items.size / 2 {
    @items.remove_range(0, @read_count)
    @read_count = 0
  }
}
