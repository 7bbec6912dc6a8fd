// The title, and the dialog that explains the toy.
import icons { Icon }
import widgets/dialog { Dialog }
import widgets/shortcuts
import ../rules/paint { most_painted }
import ../scene/lichen { Hue }
import ./keys

pub view Title() {
  var is_explaining = false

  <header class="title bar">
    <div>
      <h1>"Stones Sorted by Frost"</h1>
      <small>"Scatter stones, tilt the ground, and spin the wheel."</small>
    </div>
    <button aria-label="How it works" data-tip="How it works" on.click={@is_explaining = true}>
      <Icon name={icons.info}/>
    </button>
  </header>
  if @is_explaining {
    <Dialog class="about" aria-label="How it works" on.close={@is_explaining = false}>
      <header class="row">
        <h2>"Nobody arranged these stones"</h2>
        <button class="end" on.click={@is_explaining = false}>"Close"</button>
      </header>
      <Explanation/>
      <shortcuts.Sheet commands={keys.commands}/>
    </Dialog>
  }
}

fn age_of(hue: Hue) -> Text { hue.summers.with_noun("summer", "summers") }

view Explanation() {
  <p>
    "Frost runs into the ground through the stones, and creeps out into the soil. "
    "Damp soil swells as it freezes, and shoves stones toward other stones. "
    "After a few winters they lie in rings. Rain joins the rings into a net, "
    "and a slope draws them out into stripes."
  </p>
  <p>
    "Lichen shows how long a stone has lain still: green after {age_of(:green)}, "
    "yellow after {age_of(:yellow)}, and orange after {age_of(:orange)}. "
    "One move rubs it off. No stone is ever added or lost, "
    "so those that you scatter come from elsewhere in the field."
  </p>
  <p>
    <strong>"Dig"</strong>
    " to see the frost at work. Drag a trench of up to 6 m, or tap for one of 3 m, "
    "and a panel shows it from the side. Watch the frost go down under the stones, "
    "and ice swell the damp soil. Fill it in when you've seen enough."
  </p>
  <p>
    <strong>"Paint"</strong>
    " up to {most_painted} stones, and hurry the years. An arrow shows how far the frost has "
    "taken each one, and starts afresh if you move the stone yourself. "
    "Digging and painting don't disturb the field."
  </p>
  <p>
    <strong>"Put back"</strong>
    " returns the painted stones to where their arrows start, so that you can watch them go again, "
    "on a slope or in heavier rain. Those that move arrive bare, and nudge any unpainted stone "
    "out of their way. If two share a start, one settles nearby."
  </p>
  <p>
    "Scroll or pinch to look closer. To look around, drag with the right button or two fingers."
  </p>
}
