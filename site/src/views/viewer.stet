// One hung proof, as large as the window allows.
import icons { Icon }
import extra/zoomable { Zoom, Zoomable }
import widgets/dialog
import ../consent
import ../drying
import ../looking

fn press_key(event: KeyEvent) {
  if event.alt or event.ctrl or event.meta { return }
  match event.key {
    "ArrowLeft" => looking.turn_by(-1)
    "ArrowRight" => looking.turn_by(1)
    else => return
  }

  event.prevent_default()
}

fn take_down_if_agreed(marks: Str) {
  if await consent.ask_to_take_down(marks) is some(leave) { drying.take_down(leave) }
}

pub view Viewer() {
  var zoom = Zoom()

  // Each proof starts whole, however closely the last was looked at.
  task show_whole {
    restart on looking.place.map(at => drying.line.proofs[at].label)

    @zoom = Zoom()
  }

  place = looking.place else return
  hung = drying.line.proofs.get(place) else return
  count = drying.line.proofs.size

  <dialog.Dialog
    class="viewer"
    aria-label="A proof from the drying line"
    on.close={looking.close()}
    on.keydown={press_key(event)}
  >
    <Zoomable
      class="sheet"
      label="The whole proof"
      fills={true}
      zoom={edit @zoom}
      most={4.0}
      index={place}
      count={count}
      on.swipe={looking.turn_by(value - place)}
    >
      <img id="whole" file={hung.picture} alt=""/>
    </Zoomable>
    <div class="about" aria-live="polite">
      <p id="place">"{place + 1} of {count}"</p>
      <p id="caption">{hung.label.caption}</p>
      if drying.unerased == hung.label.marks {
        <p class="danger">"This browser couldn't take it down."</p>
      }
    </div>
    <div class="controls">
      // A button that's really disabled would drop the focus, and with it the arrow keys.
      <div>
        <button aria-disabled={place == 0} on.click={looking.turn_by(-1)}>
          <Icon name={icons.chevron_left}/>
          "Newer"
        </button>
        <button aria-disabled={place == count - 1} on.click={looking.turn_by(1)}>
          "Older"
          <Icon name={icons.chevron_right}/>
        </button>
      </div>
      <div>
        <button on.click={Files.download(hung.picture)}><Icon name={icons.download}/>"Save"</button>
        <button on.click={await take_down_if_agreed(hung.label.marks)}>
          <Icon name={icons.trash}/>
          "Take down"
        </button>
        <button autofocus on.click={looking.close()}><Icon name={icons.x}/>"Close"</button>
      </div>
    </div>
  </dialog.Dialog>
}
