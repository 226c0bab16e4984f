import site
import widgets/dialog
import ./bench
import ./views/balance { Balance }
import ./views/order_form { OrderForm }
import ./views/pegs { Pegs }
import ./views/proofing { Proofing }
import ./views/rack { Rack }
import ./views/stage { Stage }
import ./views/tale { Tale }
import ./views/viewer { Viewer }

const config = site.Config { wasm: ["site/src/engine"] }

view Page() {
  <main class="dark">
    <header>
      <hgroup>
        <h1>"What the Lead Remembers"</h1>
        <p>"Your invitation, set in metal that has been melted down many times."</p>
      </hgroup>
      <OrderForm/>
    </header>
    <div class="bench">
      <Rack/>
      <Stage/>
      <div class="press"><Proofing/><Balance weights={bench.weights}/></div>
    </div>
    <Pegs/>
    <Tale/>
    <Viewer/>
    <dialog.ConfirmDialog/>
  </main>
}
