// Where the train is made up: its length, its free play and its loads.
import ./coupling
import ./history
import ./layouts
import ./session
import ./sharing { ShareButton }
import ./stock { Bodywork, Wheels }
import ./train
import ./vehicle { Cargo }

live loads = session.railway.layout.loads
live play = session.railway.layout.play

pub view Yard() {
  var brush = Cargo.coal

  <section class="panel" aria-labelledby="yard-title">
    <header>
      <h2 id="yard-title">"Make up the train"</h2>
      <ShareButton/>
    </header>
    <div class="sliders">
      <label for="wagons">"Wagons"</label>
      <input
        id="wagons"
        type="range"
        min="1"
        max={train.max_wagons}
        value={Int(@loads.size)}
        on.pointerdown={history.join_drag(event)}
        on.input={layouts.set_length(value, @brush)}
      />
      <b>"{@loads.size}"</b>
      <label for="play">"Free play"</label>
      <input
        id="play"
        type="range"
        min="0"
        max={coupling.max_play}
        value={@play}
        on.pointerdown={history.join_drag(event)}
        on.input={layouts.set_play(value)}
      />
      <b>"{@play} mm"</b>
    </div>
    <Brushes brush={edit @brush}/>
    <Tiles brush={@brush}/>
    <footer>
      <span>"Pick a load, then click or sweep over wagons."</span>
      <button class="small" on.click={layouts.load(1, @loads.size, @brush)}>"Load all"</button>
    </footer>
  </section>
}

view Brushes(edit brush: Cargo) {
  <div class="brushes" role="group" aria-label="Loads">
    for cargo in Cargo.all {
      <button class="plain" aria-pressed={@brush == cargo} on.click={@brush = cargo}>
        <svg viewBox="-38 -50 76 51" data-body={cargo.name} aria-hidden="true">
          <Bodywork body={:wagon(cargo)}/>
          <Wheels along={0.0}/>
        </svg>
        "{cargo.label} {cargo.grams} g"
      </button>
    }
  </div>
}

view Tiles(brush: Cargo) {
  // The wagon at which a sweep began. It loads them all from there, however fast the pointer goes.
  var sweep_from: Int? = none

  // Only a mouse's own movement sweeps. A pointer also enters a tile when a finger lands on it, or
  // when the page scrolls under it.
  fn sweep_to(number: Int) {
    if @sweep_from is some(from) and from != number { layouts.load(from, number, brush) }
  }

  <div
    class="tiles"
    role="group"
    aria-label="The wagons' loads"
    on.pointerup={@sweep_from = none}
    on.pointerleave={@sweep_from = none}
  >
    for index, cargo in @loads key index {
      number = index + 1
      is_set = session.handbrakes.has(number)
      <button
        class="plain"
        data-body={cargo.name}
        class.handbraked={is_set}
        aria-label="Wagon {number}: {cargo.name}{if is_set { ", handbrake set" } else { "" }}"
        on.click={layouts.load(number, number, brush)}
        on.pointerdown={if event.button == 0 and not event.touch { @sweep_from = number }}
        on.mousemove={sweep_to(number)}
      >
        "{number}"
      </button>
    }
  </div>
}
