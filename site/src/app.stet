// A toy freight train whose couplings have free play.
import ./chart { Chart }
import ./closeup { CloseUp }
import ./overview { Overview }

view Page() {
  <main class="light">
    <h1>"Slack in a Freight Train"</h1>
    <section class="panel" aria-label="The railway">
      <CloseUp/>
      <Overview/>
    </section>
    <div class="bench">
      <Chart/>
    </div>
  </main>
}
