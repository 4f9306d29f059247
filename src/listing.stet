// Answers a poll for a list. The poll says where the cabin's list has got to, so a reply that's
// lost leaves no gap, and the server remembers nothing.
part of burst

// Returns one reply with the next entries, or nothing if there are none or the first doesn't fit.
// A second reply would be wasted whenever the first was lost.
fn next_entries(mail: [Mail], cabin: Cabin, page: Page, capacity: Cost) -> List<Content> {
  space = min(capacity - Content.entries([]).cost(cabin.network), part_size)
  var entries = List<Entry>(), size = 0
  for at in ranked_after(mail, page.after).first_items(page.count) {
    entry = entry_of(mail[at], cabin)
    size += entry.size()
    if size > space { break }
    entries.push(entry)
  }

  if entries.is_empty() { [] } else { [:entries(entries)] }
}

// Returns the positions of the messages that a list has after `last`, in its order.
fn ranked_after(mail: [Mail], last: Rank) -> List<Size> {
  var positions = List<Size>()
  for at, one in mail {
    if last.is_before(Rank { importance: u8(one.1.importance), id: one.0 }) { positions.push(at) }
  }

  positions.sorted_by(at => (-mail[at].1.importance, mail[at].0))
}

fn entry_of(mail: Mail, cabin: Cabin) -> Entry {
  (id, message) = mail
  done = Content.done(Waiting { count: 0, highest: none })
  Entry {
    id,
    importance: message.importance,
    needs: u16(offer(mail, :full, cabin).cost + done.cost(cabin.network)),
    expires: message.expires.seconds(),
    heading: message.heading(),
  }
}
