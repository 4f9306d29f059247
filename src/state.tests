const noon = Moment.from_seconds(1_800_000_000)

fn letter(text: Str, sender: Name = "mum") -> Post {
  Post { sender, issued: noon, expires: noon + 1h, importance: 10, full: copy text.bytes }
}

fn State.texts(self) -> List<Text> { @messages.all().values().map(it => it.full.utf8_lossy()) }

test "a post that arrives twice is stored once" {
  var state = State {}
  id = state.leave(letter("hello"), noon)
  expect state.leave(letter("hello"), noon + 1m) == id
  expect state.leave(Post { ..letter("hello"), issued: noon + 1ms }, noon + 1m) > id
  expect state.texts() == ["hello", "hello"]
}

test "a message expires at the very moment that it names" {
  var state = State {}
  _ = state.leave(letter("first"), noon + 1h - 1ms)
  expect state.leave(letter("second"), noon + 1h) fails :expired
  _ = state.leave(Post { ..letter("third"), expires: noon + 2h }, noon + 1h)
  expect state.texts() == ["third"]
}

test "a post is forgotten once it has expired" {
  var state = State {}
  _ = state.leave(letter("first"), noon)
  _ = state.leave(Post { ..letter("second"), expires: noon + 3h }, noon + 2h)
  expect state.receipts.size() == 1
}

test "ids rise even if the clock goes back" {
  var state = State {}
  first = state.leave(letter("first"), noon)
  expect state.leave(letter("second"), noon - 24h) == first + 1
}

test "one sender can't fill the mailbox, and expiry makes room" {
  var state = State {}
  senders: [Name] = ["a", "b", "c", "d"]
  for sender in senders {
    for i in 0..250 { _ = state.leave(letter("{i}", sender), noon) }
    expect state.leave(letter("more", sender), noon) fails :full
  }

  late = Post { ..letter("late"), expires: noon + 2h }
  expect state.leave(late, noon) fails :full
  _ = state.leave(late, noon + 1h)
  expect state.texts() == ["late"]
}
