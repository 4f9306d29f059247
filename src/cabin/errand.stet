// What the owner has asked of this call, and how much of that is left. None of it is saved.
import /share/calling { Content, Entry, Item, Named, Page, Poll, Request }
import /share/posting { Importance, MessageId }
import ./collector { Collector }

// The value of --get.
pub data IdList { ids: Named }

pub IdList is Shown {
  fn text(self) -> Text { @ids.map(id => "{id}").join(",") }
}

pub IdList is FromText {
  misfit = "must be 1 to 10 different ids, with commas between"

  fn read(text: Str) -> IdList? {
    var ids = List<MessageId>()
    for word in text.split(',') { ids.push_unique(try word.to_u64()) }
    IdList { ids: try Named.of(ids) }
  }
}

// Each poll repeats the whole budget and the minimum, and asks for what's left of the request.
pub type Errand {
  pub readonly budget: u32,
  pub readonly request: Request,
  pub readonly min_importance: Importance,
}

pub fn Errand.new(budget: u32, request: Request = :best, min_importance: Importance = 1) -> Errand {
  Errand { budget, request, min_importance }
}

pub fn Errand.next_poll(self, edit collector: Collector) -> Poll {
  collector.next_poll(@budget, @request, @min_importance)
}

// Returns the lines to print for a reply. A late reply, or a copy of one, repeats none.
pub fn Errand.hear(edit self, content: Content) -> List<Text> {
  match content {
    :gone(gone) => {
      lines = @request.named_ids().filter(id => gone.has(id)).map(id => "{id}: gone")
      @stop_naming(gone)
      lines
    }
    :entries(entries) => {
      if edit @request is :list(page) { take_new(edit page, entries).map(line_of) } else { [] }
    }
    :part(_) | :done(_) => []
  }
}

// Returns the entries that carry the list on, and moves the page past them.
fn take_new(edit page: Page, entries: [Entry]) -> List<Entry> {
  // Each comes after the one before it, even in an earlier reply, so none is printed twice.
  claim every i in 0..result.size {
    (if i == 0 { old page.after } else { result[i - 1].rank() }).is_before(result[i].rank())
  }

  claim page.after == (result.last()?.rank() else old page.after)
  claim page.count == old page.count - result.size

  var taken = List<Entry>()
  for entry in entries {
    if page.count == 0 or not page.after.is_before(entry.rank()) { continue }
    page = Page { count: page.count - 1, after: entry.rank() }
    taken.push(entry)
  }

  taken
}

fn line_of(entry: Entry) -> Text {
  heading = entry.heading.utf8_lossy()

  // An entry gives whole seconds, so the milliseconds would always be printed as zero.
  expires = "{Moment.from_seconds(entry.expires)}".replace(".000Z", "Z")
  "{entry.id} {heading} importance={entry.importance} needs={entry.needs} expires={expires}"
}

// Stops naming a message once its full version is saved. Confirming that removes it from the
// mailbox, so the server would answer its name by saying that it's gone.
pub fn Errand.note_saved(edit self, item: Item) {
  if item.version is :full { @stop_naming([item.id]) }
}

fn Errand.stop_naming(edit self, settled: [MessageId]) {
  if @request is :named(ids) { @request = :named(ids.filter(id => not settled.has(id))) }
}

// Returns a line for each named message that's partly held.
pub fn Errand.progress(self, collector: Collector) -> List<Text> {
  @request.named_ids().filter_map(id => {
    (held, count) = try collector.progress(Item { id, version: :full })
    "{id}: {held} of {count} parts"
  })
}
