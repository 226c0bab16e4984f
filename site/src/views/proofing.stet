// The roller, the paper, and the latest proof.
import browser
import icons { Icon }
import ../bench
import ../drying
import ../holding
import ../looking
import ../rules/grid
import ../rules/ink { RollerInk }

action save_proof() {
  skip if running

  picture = await document.element("canvas#proof").blob("image/png") else return
  Files.download(File([picture], "proof.png", type: "image/png"))
}

pub view Proofing() {
  <section aria-label="The press">
    <RollerInks/>
    <div class="buttons">
      <button
        class.primary={not bench.has_been_inked}
        disabled={bench.step.covers_tray()}
        on.click={bench.roll_ink()}
      >
        <Icon name={icons.paint_roller}/>
        "Roll ink"
      </button>
      <button class.primary={bench.has_been_inked} on.click={bench.press_or_peel()}>
        <Icon name={icons.scroll}/>
        if bench.step.covers_tray() { "Peel it away" } else { "Press paper" }
      </button>
      <button disabled={bench.reading is none} on.click={save_proof()}>
        <Icon name={icons.download}/>
        "Save"
      </button>
    </div>
    <figure>
      <div class="slot">
        if bench.reading is some(reading) {
          hung_copy = drying.line.find(reading.marks)
          <button
            class="plain"
            disabled={hung_copy is none}
            on.click={looking.open(hung_copy else return)}
          >
            <canvas
              id="proof"
              key={bench.proofs_pulled}
              width={grid.width}
              height={grid.height}
              role="img"
              aria-label="The proof"
              on.mount={bench.show_proof_on(element)}
            ></canvas>
          </button>
        } else {
          <p>"Roll ink over the type, press paper on it, and your proof will dry here."</p>
        }
      </div>
      if bench.reading is some(reading) {
        <figcaption aria-live="polite">{reading.caption()}</figcaption>
      }
    </figure>
  </section>
}

view RollerInks() {
  <div class="segmented inks" role="group" aria-label="The roller's ink">
    for choice in RollerInk.all {
      <button
        class={choice.name}
        aria-pressed={holding.roller_ink == choice}
        on.click={holding.choose_roller_ink(choice)}
      >
        {choice.label}
      </button>
    }
  </div>
}
