// The proofs that hang on one drying line.

// What's known of a proof, besides its picture. `marks` is its print's digest, so two proofs have
// the same one just if their marks and colors are the same. `hung_at` is in milliseconds, and
// `old_lines` are the lines of the story that can be read on it in full.
pub data Label { marks: Text, hung_at: Int, caption: Text, old_lines: List<Text> }

// Two tabs may hang proofs in the same millisecond, and still have to agree on their order.
pub fn Label.is_newer_than(self, other: Label) -> Bool {
  @hung_at > other.hung_at or @hung_at == other.hung_at and @marks > other.marks
}

pub data Hung<Picture> { label: Label, picture: Picture }

pub type DryingLine<Picture> { pub readonly proofs: List<Hung<Picture>> = [] }
  // The newest is first, and no two have the same marks.
  claim every older in 0..@proofs.size {
    every newer in 0..older {
      @proofs[newer].label.is_newer_than(@proofs[older].label)
        and @proofs[newer].label.marks != @proofs[older].label.marks
    }
  }

pub fn DryingLine.new<Picture>() -> DryingLine<Picture> { DryingLine {} }

pub fn DryingLine.find<Picture>(self, marks: Str) -> Label? {
  @proofs.first_where(hung => hung.label.marks == marks)?.label
}

// The oldest proof on which all of these lines of the story can be read.
pub fn DryingLine.oldest_with<Picture>(self, lines: [Text]) -> read Hung<Picture>? {
  claim if result is some(found) {
    @proofs.any(hung => identical(hung, found))
      and every line in lines { found.label.old_lines.has(line) }
  }

  claim every hung in @proofs {
    if every line in lines { hung.label.old_lines.has(line) } {
      result is some(found) and not found.label.is_newer_than(hung.label)
    }
  }

  @proofs.last_where(hung => lines.all(line => hung.label.old_lines.has(line)))
}

// Where to look for a proof, from 0 for the newest. If it has gone, that's the next older one, or
// else the next newer.
pub fn DryingLine.place_for<Picture>(self, label: Label) -> Int? {
  claim (result is none) == @proofs.is_empty()
  claim every place, hung in @proofs {
    if hung.label == label { result == place }
  }

  claim if result is some(place) {
    0 <= place < @proofs.size
      and (every newer in 0..place { @proofs[newer].label.is_newer_than(label) })
      and (place == @proofs.size - 1 or not @proofs[place].label.is_newer_than(label))
  }

  if @proofs.is_empty() { return none }
  @proofs.find_where(hung => not hung.label.is_newer_than(label)) else @proofs.size - 1
}

// Hangs a proof that has just been pulled, unless one with its marks is hanging already.
pub fn DryingLine.hang<Picture>(edit self, take pulled: Hung<Picture>) -> Bool {
  claim result == old @proofs.all(hung => hung.label.marks != pulled.label.marks)
  claim identical(@proofs[if result { 1 } else { 0 }..], old @proofs[..])
  claim if result {
    spec label = Label { ..pulled.label, hung_at: @proofs[0].label.hung_at }
    identical(@proofs[0], Hung { label, picture: pulled.picture })
  }

  if @find(pulled.label.marks) is not none { return false }

  // It's the newest even if the clock has been put back.
  hung_at = max(pulled.label.hung_at, (@proofs.first()?.label.hung_at else 0) + 1)
  @proofs.insert(0, Hung { label: Label { ..pulled.label, hung_at }, picture: pulled.picture })
  true
}

pub fn DryingLine.take_down<Picture>(edit self, marks: Str) {
  claim identical(@proofs, old @proofs.filter(hung => hung.label.marks != marks))

  @proofs.retain(hung => hung.label.marks != marks)
}
