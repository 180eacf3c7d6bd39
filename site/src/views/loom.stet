// The draft, with the tools for changing it.
import icons { Icon }
import widgets/menus
import ../brush
import ../inspector
import ../marks
import ../paint/dye
import ../rules/book { Weave }
import ../rules/pattern { Way, Yarn, max_repeat, min_repeat }
import ../story
import ../trophies
import ../workshop
import ./draft { Draft }
import ./slides { Slides }

pub view Loom() {
  <section class="loom card" aria-labelledby="loom-title">
    <header>
      <h2 id="loom-title">"The loom"</h2>
      <PatternBook/>
      <button
        class="ghost icon small"
        aria-label="Undo"
        disabled={not workshop.can_undo}
        on.click={workshop.undo()}
      >
        <Icon name={icons.undo_2}/>
      </button>
      <button
        class="ghost icon small"
        aria-label="Redo"
        disabled={not workshop.can_redo}
        on.click={workshop.redo()}
      >
        <Icon name={icons.redo_2}/>
      </button>
    </header>
    // The draft's height goes with the size of the repeat, so the tools come before it.
    <div class="tools">
      <Yarns/>
      <div class="sizes" role="group" aria-label="Size of the repeat">
        <RepeatSize way={:warp}/>
        <RepeatSize way={:weft}/>
      </div>
      <Slides/>
    </div>
    <div class="desk"><Draft/></div>
    if marks.has_any {
      <p class="hint key">
        title = marks.inspection.map(it => story.stop_title(it.stop, it.obstacle))
        <strong>"{title else "Last flight"}:"</strong>
        <span><b>"−1"</b>"copies pulled free"</span>
        <span><i></i>"crossing pulled open"</span>
        if not marks.snagged.is_empty() {
          <span><i class="line"></i>"stretch on top"</span>
          <span><i class="line dashed"></i>"stretch underneath"</span>
        }
      </p>
      if marks.has_slid {
        <p id="slid" class="hint">
          "The marks have slid with their threads. The log still numbers threads as they flew."
        </p>
      }
    }
    if inspector.followed is some(thread) {
      // On a small screen the account is a long way below the loom.
      <p class="hint key following">
        <span><i class="ring"></i>{story.name_thread(workshop.pattern, thread)}</span>
        <button class="link" on.click={Window.scroll_into_view("follower")}>
          "See its account"
        </button>
      </p>
    }
    <p class="hint">
      "Rings tie each lengthwise thread to a frame, and arrows raise frames for each row. "
      "Click any square to change it, or a numbered spool to give it the chosen yarn."
    </p>
  </section>
}

view PatternBook() {
  <menus.Menu class="ghost small">
    view label() { <Icon name={icons.book_open}/>"Pattern book" }
    if trophies.best_pattern(workshop.course) is some(best) {
      <menus.MenuItem on.click={workshop.put_on_loom(best)}>
        "Your best on this course"
      </menus.MenuItem>
    }
    for weave in Weave.all {
      <menus.MenuItem on.click={workshop.put_on_loom(weave.pattern())}>
        {weave.title}
      </menus.MenuItem>
    }
    for i, earlier in workshop.set_aside key i {
      <menus.MenuItem on.click={workshop.put_on_loom(earlier)}>
        "Set aside {i + 1} ({earlier.warps.size} × {earlier.wefts.size})"
      </menus.MenuItem>
    }
  </menus.Menu>
}

view Yarns() {
  <div class="yarns" role="group" aria-label="Yarn">
    for yarn in Yarn.all {
      <button
        class="plain yarn"
        class.magic={yarn == :magic}
        style.--dye={dye.of(yarn).color}
        aria-label="{dye.of(yarn).label} yarn"
        aria-pressed={yarn == brush.yarn}
        on.click={brush.pick_up(yarn)}
      >
        if yarn == :magic { <Icon name={icons.sparkles}/>"Magic" }
      </button>
    }
  </div>
}

view RepeatSize(way: Way) {
  live noun = story.noun(way)
  live size = workshop.pattern.size(way)

  <div class="stepper">
    <button
      class="ghost icon small"
      aria-label="Remove a {@noun}"
      disabled={@size == min_repeat}
      on.click={workshop.mend(:shrink(way))}
    >
      <Icon name={icons.minus}/>
    </button>
    <span><span class="count">"{@size}"</span>" {@noun}s"</span>
    <button
      class="ghost icon small"
      aria-label="Add a {@noun}"
      disabled={@size == max_repeat}
      on.click={workshop.mend(:grow(way))}
    >
      <Icon name={icons.plus}/>
    </button>
  </div>
}
