// The folder that holds the cabin's mail, and its place in the protocol.
import codec
import error
import io
import json
import sha256
import ./collector { Collector, Document }

fn record_path(inbox: Path) -> Path { "{inbox}/.collector.json" }

// A record is the collector's JSON, inside an object that gives the checksum of those very bytes.
fn record_of(contents: [u8]) -> List<u8> {
  concat([`{"sha256":"`, codec.hex(sha256.sha256(contents)), `","collector":`, contents, "}"])
}

// Returns the collector's JSON, or none if the record has changed since it was saved.
fn contents_of(record: [u8]) -> [u8]? {
  if record.starts_with(`{"session":`) { return record }  // It's from before there were checksums.
  contents = try record.cut_bytes(`"collector":`).1?.strip_suffix("}")
  if record_of(contents) == record { contents } else { none }
}

fn damaged(path: Path) -> error.Error {
  error.other("{path} is damaged. Removing it loses no mail, though some may be paid for again")
}

pub fn load_collector(inbox: Path) -> Collector {
  path = record_path(inbox)
  saved = io.read(path) catch io.Error { reason: :missing, .. } { return Collector() }
  contents = contents_of(saved) else fail damaged(path)
  json.decode<Collector>(contents) catch _ { fail damaged(path) }
}

pub fn save_collector(inbox: Path, collector: Collector) {
  claim if succeeds { io.save returned _ }
  claim before io.save(_, _, durable) { durable }

  io.save(record_path(inbox), record_of(json.encode(collector)))
}

// Returns the file's name, once it's safely on disk.
pub fn save_document(inbox: Path, document: Document) -> Text {
  // All that follows the heading is saved, and synced.
  claim if succeeds { io.save returned _ }
  claim before io.save(_, saved, durable) { durable and document.bytes.cut('\n').1 == some(saved) }

  // It's never saved over a file that says anything else.
  claim before io.save(path, saved, _) {
    (any io.read(looked_at, _) returned found { looked_at == path and found == saved })
      or any io.read(looked_at, _) failed problem {
        looked_at == path and problem.reason is :missing
      }
  }

  (heading, rest) = document.bytes.cut('\n')
  body = rest else fail error.other("a message has no heading")
  stem = "{document.item.id}-{heading.utf8_lossy()}"

  // A restored mailbox may have repeated an id, if its clock went back or the id has four bytes.
  var number = 1
  loop {
    suffix: Text = if number == 1 { "" } else { ".{number}" }
    name = "{stem}{suffix}.{document.item.version.name}"
    path = inbox.inside(name) else fail error.other("a message has a bad heading")
    if is_free_for(path, body) {
      io.save(path, body)
      return name
    }

    number += 1
  }
}

fn is_free_for(path: Path, body: [u8]) -> Bool {
  existing = io.read(path) catch io.Error { reason: :missing, .. } { return true }
  existing == body
}
