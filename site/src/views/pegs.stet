// The drying line, with its proofs on their pegs.
import ../drying
import ../looking

pub view Pegs() {
  <section aria-labelledby="drying">
    <header>
      <h2 id="drying" tabindex="-1">"The drying line"</h2>
      if drying.has_unkept {
        <p role="alert" class="danger">
          "This browser couldn't keep a proof. Save it before you leave."
        </p>
      }
    </header>
    if drying.line.proofs.is_empty() {
      <p class="purpose">
        "Each proof that you peel away hangs here to dry, and is yours to keep."
      </p>
    } else {
      <ul id="pegs">
        for hung in drying.line.proofs key hung.label.marks {
          <li>
            <button class="plain" on.click={looking.open(hung.label)}>
              <img file={hung.picture} alt={hung.label.caption} loading="lazy" decoding="async"/>
            </button>
            if hung.keeping == :refused { <small>"Not kept"</small> }
          </li>
        }
      </ul>
    }
  </section>
}
