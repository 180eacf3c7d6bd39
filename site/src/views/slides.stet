// The buttons that change where the repeat starts.
import icons { Icon }
import ../rules/pattern { Direction }
import ../workshop

pub view Slides() {
  <div class="slides" role="group" aria-label="Where the repeat starts">
    <span>"Slide"</span>
    for direction in Direction.all {
      <button
        class="small"
        aria-label="Slide {direction.name}"
        on.click={workshop.mend(:slide(direction))}
      >
        <Icon name={arrow(direction)}/>{direction.name}
      </button>
    }
  </div>
}

table arrow(direction: Direction) -> icons.Drawing {
  :left    => icons.arrow_left
  :right   => icons.arrow_right
  :forward => icons.arrow_up
  :back    => icons.arrow_down
}
