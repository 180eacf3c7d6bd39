import ./sharing
import widgets/tabs
import widgets/toasts
import ./views/carpet { Carpet }
import ./views/courses { CourseTabs }
import ./views/log { FlightLog }
import ./views/loom { Loom }
import ./views/stage { Stage }

view Page() {
  <main class="dark" on.mount={sharing.open_link()}>
    <header class="masthead">
      <h1>"Test Flight for a Carpet"</h1>
      <CourseTabs/>
    </header>
    <tabs.Panel id="courses" class="workshop">
      <Stage/>
      <Loom/>
      <Carpet/>
      <FlightLog/>
    </tabs.Panel>
    <toasts.ToastList/>
  </main>
}
