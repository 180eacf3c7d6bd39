// The choice of course.
import widgets/tabs
import ../rules/course { Course }
import ../trial
import ../workshop

pub view CourseTabs() {
  <tabs.Tabs
    id="courses"
    aria-label="Courses"
    items={Course.all}
    selected={workshop.course}
    on.select={trial.change_course(value)}
  >
    view label(course) { {course.title} }
  </tabs.Tabs>
}
