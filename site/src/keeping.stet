// The proofs that the browser keeps. Each is a PNG file of its own, so one tab's save can't replace
// another's. Its label is in its key, so the two are stored together or not at all.
import json
import ./consent { Leave }
import ./rules/drying_line { Hung, Label }

pub const folder = "proofs/"

// A past has just two line breaks in it, so no line's keys begin as another's do.
fn prefix_of(past: Str) -> Text { "{folder}{past}\n" }

pub fn store(past: Str, label: Label, picture: File) -> Bool {
  await Storage.set_file(prefix_of(past) + json.encode(label), picture)
}

// Returns each proof with its key, or none if the browser won't say. Any file whose label can't be
// read is passed over, and so is left alone.
pub fn read_all(past: Str) -> List<(Text, Hung<File>)>? {
  prefix = prefix_of(past)
  files = try await Storage.files(prefix)
  files.filter_map(((key, picture)) => {
    label = try json.try_decode<Label>(try key.strip_prefix(prefix))
    (key, Hung { label, picture, keeping: :kept })
  })
}

// Two tabs may each have stored these marks before they heard of the other's, and both copies go.
pub fn erase(past: Str, take leave: Leave) -> Bool {
  stored = await read_all(past) else return false
  for (key, hung) in stored {
    if hung.label.marks == leave.marks() and not await Storage.set_file(key, none) { return false }
  }

  true
}
