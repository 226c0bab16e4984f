// Shows where the lead is.
import ../rules/scales { Weights }

pub view Balance(weights: Weights) {
  <section aria-label="The scales">
    <p>
      <strong id="total">"{weights.total().with_commas()} g"</strong> " of lead, never more or less"
    </p>
    <div class="bar" aria-hidden="true">
      <span class="yours" style.flex-grow={weights.yours}></span>
      <span class="recalled" style.flex-grow={weights.recalled}></span>
      <span class="loose" style.flex-grow={weights.loose}></span>
    </div>
    <dl>
      <div class="yours"><dt>"Your type"</dt><dd>"{weights.yours.with_commas()} g"</dd></div>
      <div class="recalled"><dt>"Old words"</dt><dd>"{weights.recalled.with_commas()} g"</dd></div>
      <div class="loose"><dt>"Loose"</dt><dd>"{weights.loose.with_commas()} g"</dd></div>
    </dl>
  </section>
}
