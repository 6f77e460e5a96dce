// The sliders that aim a toss, and the button that makes it.
import ./aiming
import ./double_press
import ./play
import ./rules/game { tosses_per_game }
import ./rules/toss { Grip, Percent, Toss }
import ./session
import ./wording

pub view Controls() {
  aim = aiming.aim

  <section class="controls" aria-label="Your toss">
    <TossCount/>
    <Slider
      label="Lift"
      hint="Keeps it up, and stretching, for longer."
      percent={aim.lift}
      on.slide={aiming.set_aim(Toss { ..aiming.aim, lift: value })}
    />
    <Slider
      label="Spin"
      hint="Spreads it, most of all round your grip."
      percent={aim.spin}
      on.slide={aiming.set_aim(Toss { ..aiming.aim, spin: value })}
    />
    <Slider
      label="Grip off center"
      hint="With lift, draws it out along that line."
      percent={aim.grip.reach}
      on.slide={aiming.set_grip(Grip { ..aiming.aim.grip, reach: value })}
    />
    <SideSlider grip={aim.grip}/>
    <TossButton/>
  </section>
}

view TossButton() {
  var is_double_press = false

  // A key that went down too soon is ignored for as long as it's held.
  fn ignore_double_press(event: KeyEvent) {
    if event.key is not "Enter" | " " { return }
    if not event.repeat { @is_double_press = double_press.is_too_soon(event) }
    if @is_double_press { event.prevent_default() }
  }

  // A disabled button would lose the focus at every toss.
  <button
    id="toss"
    class="primary big"
    aria-disabled={session.is_flying}
    on.keydown={ignore_double_press(event)}
    on.click={play.toss_dough()}
  >
    if session.is_flying {
      "In the air…"
    } else if session.current.is_last_toss_next() {
      "Toss onto the table"
    } else {
      "Toss"
    }
  </button>
}

view TossCount() {
  current = session.current.tosses_made + if session.is_aiming { 1 } else { 0 }

  <div class="toss-count">
    <h2>"Toss {current} of {tosses_per_game}"</h2>
    for number in 1..=tosses_per_game {
      <span class="ball" class.used={number <= session.current.tosses_made}></span>
    }
  </div>
}

view Slider(label: Str, hint: Str, percent: Percent, on.slide: Percent) {
  <label class="slider">
    <b>{label}</b>
    <span class="number">"{percent}%"</span>
    <input
      type="range"
      aria-label={label}
      min="0"
      max="100"
      value={percent}
      on.input={on.slide(value)}
    />
    <small>{hint}</small>
  </label>
}

view SideSlider(grip: Grip) {
  is_centered = grip.reach == 0
  side = if is_centered { "center" } else { wording.side(grip.bearing) }

  <label class="slider side">
    <b>"Grip side"</b>
    <span class="number">
      {if is_centered { side } else { "{side}, {grip.bearing}°" }}
    </span>
    <input
      type="range"
      aria-label="Grip side"
      aria-valuetext={if is_centered { side } else { "{side}, {grip.bearing} degrees" }}
      min="0"
      max="359"
      value={grip.bearing}
      on.input={aiming.set_grip(Grip { ..aiming.aim.grip, bearing: value })}
    />
  </label>
}
