// Links that carry a pattern and its course to someone else.
import browser
import router
import widgets/toasts
import ./rules/course { Course }
import ./rules/notation
import ./trial
import ./workshop

pub action copy_link() {
  skip if running

  page = "{window.location.origin}{window.location.pathname}"
  link = "{page}?course={workshop.course.name}&pattern={notation.write(workshop.pattern)}"
  if await Clipboard.write(link) {
    toasts.show("Copied a link to this carpet.", kind: :success)
  } else {
    toasts.show(
      "This browser wouldn't copy the link. Here it is: {link}",
      kind: :error,
      duration: 0s,
    )
  }
}

pub fn open_link() {
  code = router.query("pattern") else return
  course = Course.from_name(router.query("course") else "") else workshop.course
  pattern = notation.parse(code) else {
    drop_link()
    toasts.show("That link doesn't hold a pattern that fits this loom.", kind: :error)
    return
  }

  trial.change_course(course)
  if pattern == workshop.pattern {
    drop_link()
  } else if workshop.receive(pattern) {
    drop_link()
    toasts.show("A shared pattern is on the loom. The one that was there is in the pattern book.")
  } else {
    toasts.show(
      "This browser couldn't keep the shared pattern, so its link is still in the address.",
      kind: :error,
      duration: 0s,
    )
  }
}

// The link is taken out of the address, so that a reload doesn't undo later changes.
fn drop_link() { router.replace("?") }
