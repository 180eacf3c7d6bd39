import ./views/carpet { Carpet }
import ./views/log { FlightLog }
import ./views/stage { Stage }
import ./views/loom { Loom }

view Page() {
  <main class="dark">
    <header class="masthead">
      <hgroup>
        <h1>"Test Flight for a Carpet"</h1>
        <p>"Set the loom, weave, and find out in the air what was never caught."</p>
      </hgroup>
    </header>
    <Stage/>
    <div class="bench">
      <Loom/>
      <Carpet/>
      <FlightLog/>
    </div>
  </main>
}
