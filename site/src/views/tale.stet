// The story, as far as it has been read.
import ../bench
import ../drying
import ../looking
import ../notebook
import ../rules/drying_line { Hung }
import ../rules/story { Chapter, Glimpse }

pub view Tale() {
  <section aria-labelledby="tale">
    <header>
      <h2 id="tale">"What it has printed before"</h2>
      <p id="progress">
        if notebook.lines_read == 0 {
          "Old words are written down here once you have read them on a proof."
        } else if notebook.lines_read < notebook.lines_in_all {
          "{notebook.lines_read} of {notebook.lines_in_all} lines read. It remembers them out of order."
        } else if bench.has_come_round {
          "That is the whole story, and the lead has come round to yours."
        } else {
          "That is the whole story. Keep melting, and the lead will come round to yours."
        }
      </p>
    </header>
    <ol>
      for chapter in notebook.chapters key chapter.number {
        if drying.line.oldest_with(chapter.texts) is some(hung) {
          <ProofOf chapter={chapter} hung={hung}/>
        } else {
          <Slip chapter={chapter}/>
        }
      }
    </ol>
  </section>
}

view ProofOf(chapter: Chapter, hung: Hung<File>) {
  <li class="proof">
    <button class="plain" on.click={looking.open(hung.label)}>
      <img file={hung.picture} alt="Your proof of {chapter.texts[1]}"/>
    </button>
    <div class="sr-only">
      for number, text in chapter.texts key number { <p><span>{text}</span></p> }
    </div>
  </li>
}

view Slip(chapter: Chapter) {
  <li class.whole={chapter.lines_read() == chapter.lines.size}>
    for number, line in chapter.lines key number {
      <p>
        if drying.line.oldest_with([chapter.texts[number]]) is some(hung) {
          <button class="plain line" on.click={looking.open(hung.label)}>
            <Words line={line}/>
          </button>
        } else {
          <Words line={line}/>
        }
      </p>
    }
  </li>
}

view Words(line: [Glimpse]) {
  for index, word in line key index {
    match word {
      :known(text) => <span>{text}</span>
      :hidden(letters) => <span class="gap" style.width="{F64(letters) * 0.42}em"></span>
    }
    " "
  }
  if line.any(word => word is :hidden(_)) {
    <small class="sr-only">"(still to be read)"</small>
  }
}
