// The pins and repairs that have been made.
import icons { Icon }
import ../rules/harvest { Harvest }
import ../rules/wording
import ../session

pub view RepairList(harvest: Harvest) {
  <details class="card repairs" tabindex="-1">
    <summary>"Pins and repairs ({harvest.repairs.all.size})"</summary>
    if harvest.repairs.all.is_empty() { <p class="muted">"You haven't made any yet."</p> }
    <ul>
      for i, repair in harvest.repairs.all key i {
        text = wording.repair(repair, harvest.plan)
        <li>
          <span>{text}</span>
          <OnceButton
            class="ghost icon"
            aria-label="Remove: {text}"
            on.press={session.take_back(repair)}
          >
            <Icon name={icons.x}/>
          </OnceButton>
        </li>
      }
    </ul>
  </details>
}

// Each repair changes what's under the pointer, so a double click would make a second one unseen.
pub view OnceButton(on.press, children: view(), ...button) {
  <button type="button" class="small" on.click={if event.click_count < 2 { on.press() }} ...>
    children()
  </button>
}
