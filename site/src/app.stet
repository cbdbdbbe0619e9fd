// Where to Take Cuttings: plan how to divide a houseplant before anyone picks up the scissors.
import ./screens/marking { Marking }

view Page() {
  <div class="app">
    <header class="masthead">
      <hgroup>
        <h1>"Where to Take Cuttings"</h1>
        <p>"Divide a stock plant before anyone picks up the scissors."</p>
      </hgroup>
    </header>
    <main><Marking/></main>
  </div>
}
