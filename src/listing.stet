// Answers a poll for a list. The poll says where the cabin's list has got to, so a reply that's
// lost leaves no gap, and the server remembers nothing.
part of burst

// Returns one reply with the next entries, or nothing if there are none or the first doesn't fit.
// A second reply would be wasted whenever the first was lost.
fn next_entries(mail: [Mail], ask: Ask, page: Page, capacity: Cost) -> List<Content> {
  claim is_sound(mail, ask, capacity, result)
  claim lists(mail, ask, page, capacity, result)
  claim every content in result { content is :entries(_) and is_asked_for(mail, ask, content) }

  space = min(capacity - Content.entries([]).cost(ask.network), part_size)
  var entries = List<Entry>(), size = 0
  for at in ranked_after(mail, page.after, ask.min_importance).first_items(page.count) {
    entry = entry_of(mail[at], ask)
    size += entry.size()
    if size > space { break }
    entries.push(entry)
  }

  if entries.is_empty() { [] } else { [:entries(entries)] }
}

// Returns the positions of the messages that a list has after `last`, in its order, down to those
// of the minimum importance.
fn ranked_after(mail: [Mail], last: Rank, minimum: Importance) -> List<Size> {
  claim every at in result { at < mail.size and is_after(mail[at], last, minimum) }
  claim every at in 0..mail.size {
    if is_after(mail[at], last, minimum) { result.has(at) }
  }

  claim every j in 0..result.size {
    every i in 0..j {
      not precedes(
        mail[result[j]].1.importance,
        mail[result[j]].0,
        mail[result[i]].1.importance,
        mail[result[i]].0,
      )
    }
  }

  var positions = List<Size>()
  for at, one in mail {
    if one.1.importance < minimum { continue }
    if last.is_before(Rank { importance: u8(one.1.importance), id: one.0 }) { positions.push(at) }
  }

  positions.sorted_by(at => (-mail[at].1.importance, mail[at].0))
}

fn entry_of(mail: Mail, ask: Ask) -> Entry {
  claim describes(result, mail, ask)

  (id, message) = mail
  Entry {
    id,
    importance: message.importance,
    needs: u16(offer(mail, :full, ask).cost + calling.done_cost(ask.network)),
    expires: message.expires.seconds(),
    heading: message.heading(),
  }
}
