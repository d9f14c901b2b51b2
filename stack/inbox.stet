// Holds events until the program reads them. They usually come a tick's worth at a time and are all
// read, so a list that's emptied now and then does less work than a ring would.

pub type Inbox<T: Owned + Copy> {
  items: List<T> = [],
  read_count: Size = 0,
  dropped: ProofOnly<List<T>> = proof_only([]),  // What `tidy` has thrown away.
}
  claim @read_count <= @items.size

// Every item that was ever pushed, in order.
pub spec fn Inbox.history(self) -> [T] { @dropped + @items }

// How many of those have been popped.
pub spec fn Inbox.delivered(self) -> Int {
  claim 0 <= result <= @history().size

  @dropped.size + @read_count
}

pub fn Inbox.new() -> Inbox<T> {
  claim result.history().is_empty()

  Inbox {}
}

pub inline fn Inbox.size(self) -> Int {
  claim result == @history().size - @delivered()

  @items.size - @read_count
}

pub inline fn Inbox.push(edit self, take item: T) {
  claim identical(@history(), (old self).history() + [old item])
    and @delivered() == (old self).delivered()

  @items.push(item)
}

pub inline fn Inbox.pop(edit self) -> T? {
  claim identical(@history(), (old self).history())
  claim identical(result, @history().get((old self).delivered()))
  claim @delivered() == (old self).delivered() + Int(result is not none)

  if @read_count >= @items.size { return none }
  @read_count += 1
  @items[@read_count - 1]
}

pub inline fn Inbox.unread(self) -> [T] { @items[@read_count..] }

pub inline fn Inbox.peek_second(self) -> T? { @items.get(@read_count + 1) }

// Frees the room of the items that have been read, once they're at least half of them.
pub inline fn Inbox.tidy(edit self) {
  claim identical(@history(), (old self).history()) and @delivered() == (old self).delivered()

  if @read_count == @items.size {
    @dropped = proof_only(@history())
    @items.clear()
    @read_count = 0
  } else if @read_count >= @items.size / 2 {
    @dropped = proof_only(@dropped + @items[..@read_count])
    @items.remove_range(0, @read_count)
    @read_count = 0
  }
}
