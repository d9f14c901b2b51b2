type Step = push(u8) | pop | tidy

test "items come out once and in order, whenever the inbox is tidied" (steps: List<Step>) {
  var inbox = Inbox<u8>.new(), model = Deque<u8>()
  for step in steps {
    match step {
      :push(item) => {
        inbox.push(item)
        model.push_back(item)
      }
      :pop => expect inbox.peek_second() == model.get(1) and inbox.pop() == model.pop_front()
      :tidy => inbox.tidy()
    }

    expect inbox.size() == model.size
  }

  for item in model { expect inbox.pop() == item }
  expect inbox.pop() is none
}

test "an inbox that's never quite emptied doesn't grow" {
  var inbox = Inbox<Int>.new()
  inbox.push(0)
  for n in 1..1000 {
    inbox.push(n)
    expect inbox.pop() == n - 1
    inbox.tidy()
  }

  expect inbox.items.size <= 2
}
