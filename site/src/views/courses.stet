// The choice of course.
import widgets/tabs
import ../rules/course { Course }
import ../rules/flight { Award }
import ../trial
import ../trophies
import ../workshop

pub view CourseTabs() {
  <tabs.Tabs
    id="courses"
    aria-label="Courses"
    items={Course.all}
    selected={workshop.course}
    on.select={trial.change_course(value)}
  >
    view label(course) {
      {course.title}
      <Awards won={trophies.awards_won(course)}/>
    }
  </tabs.Tabs>
}

view Awards(won: Int) {
  <span class="awards" role="img" aria-label="{won} of {Award.all.size} awards">
    // The shapes differ as well as the colors, which high contrast takes away.
    for i in 0..Award.all.size {
      if i < won { <span class="won">"★"</span> } else { <span>"☆"</span> }
    }
  </span>
}
