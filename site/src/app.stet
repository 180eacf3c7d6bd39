import widgets/tabs
import ./views/carpet { Carpet }
import ./views/courses { CourseTabs }
import ./views/log { FlightLog }
import ./views/loom { Loom }
import ./views/stage { Stage }

view Page() {
  <main class="dark">
    <header class="masthead">
      <h1>"Test Flight for a Carpet"</h1>
      <CourseTabs/>
    </header>
    <tabs.Panel id="courses" class="workshop">
      <Stage/>
      <Loom/>
      <Carpet/>
      <FlightLog/>
    </tabs.Panel>
  </main>
}
