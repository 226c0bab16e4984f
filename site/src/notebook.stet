// The words that have been read on proofs. The browser keeps them, for each pair of names and seed.
import json { Json }
import storage
import ./order
import ./rules/story { WordId }

data Entry { past: Text, words: List<WordId> }
Entry is Json

live entries = storage.slot("notebook", List<Entry>())

pub live found =
  @entries.value.filter(entry => entry.past == order.past).flat_map(entry => entry.words)

pub live chapters = story.so_far(order.couple, @found)
pub live lines_read = @chapters.sum(chapter => chapter.lines_read())
pub live lines_in_all = @chapters.sum(chapter => chapter.lines.size)

pub fn note(words: [WordId]) {
  entry = Entry {
    past: order.past,
    words: words.filter(word => word.job != 0 and not @found.has(word)),
  }

  if not entry.words.is_empty() { @entries.change(all => all.push(entry)) }
}
