// What the four states mean, and the keys.
import widgets/shortcuts
import ./coupling { State }
import ./keys
import ./mark { MarkIcon }

table meaning(state: State) -> Str {
  :stretched => "The pin is at the far end of its link, and the coupling can only pull."
  :slack     => "The pin is loose in its link. No force passes, so each wagon rolls on its own."
  :bunched   => "The pin is at the near end of its link, and the coupling can only push."
  :parted    => "It was pulled too hard. It latches again when its two halves meet."
}

pub view Guide() {
  <section class="panel">
    <h2>"A coupling is always one of four things"</h2>
    <dl class="states">
      for state in State.all {
        <div>
          <dt><MarkIcon state={state}/>" {state.name}"</dt>
          <dd>"{meaning(state)}"</dd>
        </div>
      }
    </dl>
    <p>
      "A bang is a pin reaching the end of its link. Take all the free play away, and the train "
      "rings like one long spring. Gravity here is a twelfth of ours, so that you can keep up."
    </p>
  </section>
  <section class="panel">
    <h2>"Keys"</h2>
    <shortcuts.Sheet commands={keys.commands}/>
  </section>
}
