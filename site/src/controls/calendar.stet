// The wheel on the page, and the buttons that set its pace.
import icons { Icon }
import ../engine { first_tick }
import ../rules/seasons { ticks_in_year }
import ./dial { Dial }
import ./wheel { Pace, Wheel }

pub var wheel = Wheel(F64(first_tick) / ticks_in_year)

pub fn roll(seconds: F64) { @wheel.roll(seconds) }

pub fn spin() { @wheel.spin() }

pub fn pause_or_play() { @wheel.pause_or_play() }

fn grab(event: PointerEvent) {
  @wheel.grab(event.x - event.width / 2, event.y - event.height / 2, event.width)
}

fn drag(event: PointerEvent) {
  @wheel.drag(event.x - event.width / 2, event.y - event.height / 2)
}

pub view Calendar() {
  <section class="calendar" aria-label="Seasons">
    <Dial
      class="wheel"
      data-tip="Spin clockwise to turn the seasons"
      on.grab={grab(value)}
      on.drag={drag(value)}
      on.let_go={@wheel.let_go()}
    >
      <div class="rim" style.rotate="{@wheel.phase()}turn">
        <Icon name={icons.leaf}/>
        <Icon name={icons.snowflake}/>
        <Icon name={icons.droplet}/>
        <Icon name={icons.sun}/>
      </div>
      <p class="hub">
        <strong>{@wheel.season().label}</strong>
        <small>"Year {@wheel.years.to_int_clamped() + 1}"</small>
      </p>
    </Dial>
    <div class="bar" role="group" aria-label="Pace">
      <PaceButton pace={:still}><Icon name={icons.pause}/></PaceButton>
      <PaceButton pace={:gentle}><Icon name={icons.play}/></PaceButton>
      <PaceButton pace={:fast}><Icon name={icons.fast_forward}/></PaceButton>
    </div>
  </section>
}

view PaceButton(pace: Pace, children: view()) {
  <button
    aria-label={pace.label}
    data-tip={pace.label}
    aria-pressed={@wheel.pace == pace}
    on.click={@wheel.set_pace(pace)}
  >
    children()
  </button>
}
