// The trench that's open, and the panel that shows its cut.
import browser
import ../rules/cut { Cut }
import ../rules/trench { Trench }

pub var canvas: HTMLCanvasElement? = none
pub var trench: Trench? = none

// It catches up with a new trench in the next frame.
pub var latest_cut: Cut? = none

pub fn lay(laid: Trench) { @trench = laid }

pub fn show(cut: Cut) { @latest_cut = cut }

pub fn fill_in() { (@trench, @latest_cut) = (none, none) }

// A tooltip would keep Escape to itself, so this hears it before any element does. It leaves Escape
// to an open dialog, along with the repeats of a long press that closed one.
fn fill_in_on_escape() {
  window.on_keydown(event => {
    if event.key != "Escape" or event.repeat { return }
    if document.query_selector("dialog[open]") is none { fill_in() }
  }, capture: true)
}

pub view CutPanel() {
  if @trench is not none {
    <aside class="cut" aria-label="Trench" on.mount={fill_in_on_escape()}>
      <header>
        if @latest_cut is some(shown) {
          <strong>{shown.describe_length()}</strong>
          <p>{shown.describe_frost()}</p>
        }
        <button class="pill" on.click={fill_in()}>"Fill in"</button>
      </header>
      <div class="picture">
        <canvas
          role="img"
          aria-label="The ground from the side, with A at the left and B at the right."
          on.mount={@canvas = element}
        ></canvas>
        <b>"A"</b>
        <b>"B"</b>
      </div>
      <ul aria-label="Key">
        <li class="stone">"Stone"</li>
        <li class="frozen">"Frozen"</li>
        <li class="ice">"Ice"</li>
        <li class="damp">"Damp soil"</li>
        <li class="dry">"Dry soil"</li>
      </ul>
    </aside>
  }
}
