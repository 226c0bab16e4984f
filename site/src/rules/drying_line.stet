// The proofs that hang on one drying line.
import json { Json }

// What's known of a proof, besides its picture. `marks` is its print's digest, so two proofs have
// the same one just if their marks and colors are the same. `hung_at` is in milliseconds, and
// `old_lines` are the lines of the story that can be read on it in full.
pub data Label { marks: Text, hung_at: Int, caption: Text, old_lines: List<Text> }
Label is Json { is_saved = true }

// Two tabs may hang proofs in the same millisecond, and still have to agree on their order.
pub fn Label.is_newer_than(self, other: Label) -> Bool {
  @hung_at > other.hung_at or @hung_at == other.hung_at and @marks > other.marks
}

// Whether the browser has a copy.
pub type Keeping = storing | kept | refused

pub data Hung<Picture> { label: Label, picture: Picture, keeping: Keeping = :storing }

pub type DryingLine<Picture> { pub readonly proofs: List<Hung<Picture>> = [] }
  // The newest is first, and no two have the same marks.
  claim every older in 0..@proofs.size {
    every newer in 0..older {
      @proofs[newer].label.is_newer_than(@proofs[older].label)
        and @proofs[newer].label.marks != @proofs[older].label.marks
    }
  }

pub fn DryingLine.new<Picture>() -> DryingLine<Picture> { DryingLine {} }

pub fn DryingLine.find<Picture>(self, marks: Str) -> Label? {
  @proofs.first_where(hung => hung.label.marks == marks)?.label
}

// The oldest proof on which all of these lines of the story can be read.
pub fn DryingLine.oldest_with<Picture>(self, lines: [Text]) -> read Hung<Picture>? {
  claim if result is some(found) {
    is_among(found, @proofs) and every line in lines { found.label.old_lines.has(line) }
  }

  claim every hung in @proofs {
    if every line in lines { hung.label.old_lines.has(line) } {
      result is some(found) and not found.label.is_newer_than(hung.label)
    }
  }

  @proofs.last_where(hung => lines.all(line => hung.label.old_lines.has(line)))
}

// Where to look for a proof, from 0 for the newest. If it has gone, that's the next older one, or
// else the next newer.
pub fn DryingLine.place_for<Picture>(self, label: Label) -> Int? {
  claim (result is none) == @proofs.is_empty()
  claim every place, hung in @proofs {
    if hung.label == label { result == place }
  }

  claim if result is some(place) {
    0 <= place < @proofs.size
      and (every newer in 0..place { @proofs[newer].label.is_newer_than(label) })
      and (place == @proofs.size - 1 or not @proofs[place].label.is_newer_than(label))
  }

  if @proofs.is_empty() { return none }
  @proofs.find_where(hung => not hung.label.is_newer_than(label)) else @proofs.size - 1
}

// Hangs a proof that has just been pulled, unless one with its marks is hanging already.
pub fn DryingLine.hang<Picture>(edit self, take pulled: Hung<Picture>) -> Bool {
  claim result == old @proofs.all(hung => hung.label.marks != pulled.label.marks)
  claim identical(@proofs[if result { 1 } else { 0 }..], old @proofs[..])
  claim if result {
    spec label = Label { ..pulled.label, hung_at: @proofs[0].label.hung_at }
    identical(@proofs[0], Hung { ..pulled, label })
  }

  if @find(pulled.label.marks) is not none { return false }

  // It's the newest even if the clock has been put back.
  hung_at = max(pulled.label.hung_at, (@proofs.first()?.label.hung_at else 0) + 1)
  @proofs.insert(0, Hung { ..pulled, label: Label { ..pulled.label, hung_at } })
  true
}

pub fn DryingLine.note_keeping<Picture>(edit self, label: Label, keeping: Keeping) {
  claim @proofs.size == old @proofs.size
  claim every place, hung in old @proofs {
    identical(@proofs[place], if hung.label == label { Hung { ..hung, keeping } } else { hung })
  }

  place = @proofs.find_where(hung => hung.label == label) else return
  @proofs[place].keeping = keeping
}

// Takes in what the browser has stored, where other tabs may have hung proofs or taken them down.
pub fn DryingLine.catch_up<Picture: Copy + Owned>(edit self, stored: [Hung<Picture>]) {
  // A proof only goes if it had been kept, and no longer is. Otherwise it's just as it was.
  claim every hung in old @proofs {
    is_among(hung, @proofs)
      or hung.keeping == :kept and every other in stored { other.label != hung.label }
  }

  // Everything that's stored is hanging, and nothing is made up, or stays once it has been erased.
  claim every other in stored {
    any hung in @proofs { hung.label.marks == other.label.marks }
  }

  claim every hung in @proofs {
    is_among(hung, stored) or is_among(hung, old @proofs) and hung.is_backed_by(stored)
  }

  @proofs.retain(hung => hung.is_backed_by(stored))

  // Of two with the same marks, the older hangs.
  for hung in stored.sorted_by(it => it.label.hung_at) { @put_in_place(hung) }
}

fn Hung.is_backed_by<Picture>(self, stored: [Hung<Picture>]) -> Bool {
  @keeping != :kept or stored.any(other => other.label == @label)
}

fn DryingLine.put_in_place<Picture: Copy + Owned>(edit self, take hung: Hung<Picture>) {
  if @find(hung.label.marks) is not none { return }
  place = @proofs.find_where(other => hung.label.is_newer_than(other.label)) else @proofs.size
  @proofs.insert(place, hung)
}

pub fn DryingLine.take_down<Picture>(edit self, marks: Str) {
  claim identical(@proofs, old @proofs.filter(hung => hung.label.marks != marks))

  @proofs.retain(hung => hung.label.marks != marks)
}

// Whether it's there exactly, with the same picture and the same label.
spec fn is_among<Picture>(hung: Hung<Picture>, proofs: [Hung<Picture>]) -> Bool {
  any other in proofs { identical(other, hung) }
}
