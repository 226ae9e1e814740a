// What the four states mean, how the brakes and uncoupling work, and the keys.
import widgets/shortcuts
import ./coupling { State }
import ./keys
import ./mark { MarkIcon, WedgeIcon }

table meaning(state: State) -> Str {
  :stretched => "The pin is at the far end of its link, and the coupling can only pull."
  :slack     => "The pin is loose in its link. No force passes, so each wagon rolls on its own."
  :bunched   => "The pin is at the near end of its link, and the coupling can only push."
  :parted    => "It was uncoupled, or pulled too hard. It latches again when its two halves meet."
}

pub view Guide() {
  <section class="panel">
    <h2>"A coupling is always one of four things"</h2>
    <dl class="states">
      for state in State.all {
        <div>
          <dt><MarkIcon state={state}/>" {state.name}"</dt>
          <dd>"{meaning(state)}"</dd>
        </div>
      }
    </dl>
    <p>
      "A bang is a pin reaching the end of its link. Take all the free play away, and the train "
      "rings like one long spring. Gravity here is a twelfth of ours, so that you can keep up."
    </p>
    <Brakes/>
    <Uncoupling/>
  </section>
  <section class="panel">
    <h2>"Keys"</h2>
    <shortcuts.Sheet commands={keys.commands}/>
  </section>
}

view Brakes() {
  <h2>"A brake only ever resists"</h2>
  <dl class="brakes">
    <div>
      <dt>"The lever"</dt>
      <dd>
        "Engine brakes the engine at once, with 1 N. Train does too, and also works each wagon's "
        "air brake, of 0.1 N."
      </dd>
    </div>
    <div>
      <dt>"The air takes time"</dt>
      <dd>
        "It needs 50 ms to reach each wagon from the one ahead, so the tail runs in before it's "
        "braked. A release travels in the same way."
      </dd>
    </div>
    <div>
      <dt>"A parting breaks the air pipe"</dt>
      <dd>"The brakes come on from there back, whatever the lever says, until it's coupled up."</dd>
    </div>
    <div>
      <dt>"Handbrakes"</dt>
      <dd>
        "A wagon's handbrake holds at once with 0.3 N, in place of its air brake, and stays set "
        "through Reset. Its tile gets a frame. The engine has none."
      </dd>
    </div>
  </dl>
  <p><WedgeIcon/>" A wedge under a vehicle means that its brake is on."</p>
}

view Uncoupling() {
  <h2>"Leave wagons behind"</h2>
  <dl class="uncoupling">
    <div>
      <dt>"Uncouple"</dt>
      <dd>
        "This undoes the coupling just ahead of the chosen wagon, standing or moving, and breaks "
        "the air pipe there. A bunched coupling goes on pushing, and parts as you draw it away."
      </dd>
    </div>
    <div>
      <dt>"Couple up again"</dt>
      <dd>
        "Once the train has parted, push it together with the engine or by hand. A rattle won't "
        "do it until the two parts have been drawn clear. Reset makes the train whole."
      </dd>
    </div>
  </dl>
}
