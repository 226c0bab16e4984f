// The form for the two names, the date and the seed.
import ../consent
import ../order
import ../rules/invitation { Day, Invitation, Seed, longest_name, name_from }

action set_if_agreed(invitation: Invitation) {
  skip if running

  if await consent.ask() is some(given) { order.set_type(invitation, given) }
}

pub view OrderForm() {
  var first: Text = order.couple.first
  var second: Text = order.couple.second
  var date: Day? = order.couple.date
  var seed: Seed? = order.couple.seed
  var problem = ""

  fn submit() {
    @problem = match (name_from(@first), name_from(@second), @date, @seed) {
      (none, _, _, _) | (_, none, _, _) =>
        "The printer needs two names, of up to {longest_name} letters each."
      (_, _, none, _) => "The printer needs a date."
      (_, _, _, none) => "Choose a seed from 1 to 9999."
      (some(one), some(other), some(day), some(number)) => {
        set_if_agreed(Invitation { first: one, second: other, date: day, seed: number })
        ""
      }
    }
  }

  <form on.submit={submit()}>
    <label>"Your name" <input autocomplete="off" value={edit @first}/></label>
    <label>"Their name" <input autocomplete="off" value={edit @second}/></label>
    <label>"The day" <input type="date" max="9999-12-31" value={edit @date}/></label>
    <label>"Seed" <input inputmode="numeric" value={edit @seed}/></label>
    <button>"Set the type"</button>
    if not @problem.is_empty() { <p role="alert" class="danger">{@problem}</p> }
  </form>
}
