// As much of the past as has been read on proofs, put into the order in which it happened.
import json { Json }
import ./invitation { Invitation, words_of }
import ./past

// Job 0 is the couple's invitation, and the old ones follow it in the order that they're recalled.
pub data WordId { job: Int, line: Int, index: Int }
WordId is Json

// A word that hasn't been read gives away only its length.
pub type Glimpse = known(Text) | hidden(letters: Int)

// `texts` are the lines as they were printed, and `lines` are as much of them as has been read.
pub data Chapter { number: Int, texts: List<Text>, lines: List<List<Glimpse>> }

pub fn so_far(couple: Invitation, found: [WordId]) -> List<Chapter> {
  var chapters = List<Chapter>()
  for place, job in past.jobs_before(couple) {
    lines =
      List.filled_by(job.lines.size, line => glimpses(job.lines[line], place + 1, line, found))
    chapters.push(Chapter { number: job.chapter, texts: job.lines, lines })
  }

  chapters.sorted_by(chapter => chapter.number)
}

fn glimpses(text: Str, job: Int, line: Int, found: [WordId]) -> List<Glimpse> {
  words = words_of(text)
  List.filled_by(words.size, index => {
    if found.has(WordId { job, line, index }) {
      :known(words[index])
    } else {
      :hidden(words[index].char_count())
    }
  })
}

pub fn Chapter.lines_read(self) -> Int { @lines.count(line => line.all(word => word is :known(_))) }
