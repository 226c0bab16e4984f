// The tray's canvas, and the words under it.
import browser
import ./rack { hint_for }
import ../bench
import ../holding
import ../order
import ../rules/grid

pub view Stage() {
  <canvas
    id="tray"
    key={order.castings}
    width={grid.width}
    height={grid.height}
    tabindex="0"
    role="application"
    aria-label="The tray of type. The arrow keys move the tool, and holding Space uses it."
    on.mount={await bench.run(element)}
    on.pointerdown={holding.press_pointer(event)}
    on.pointermove={holding.move_pointer(event)}
    on.pointerup={holding.release_pointer(event)}
    on.pointercancel={holding.release_pointer(event)}
    on.pointerleave={holding.leave_tray()}
    on.contextmenu={holding.refuse_menu(event)}
    on.keydown={holding.press_key(event)}
    on.keyup={holding.release_key(event)}
    on.blur={holding.let_go()}
  ></canvas>
  <div class="words">
    <p id="remark" role="status">{bench.remark.text()}</p>
    <p id="hint">{hint_for(holding.tool)}</p>
  </div>
}
