// The squared paper on which the pattern is set.
import ../brush
import ../inspector
import ../marks
import ../paint/dye
import ../rules/damage { Source }
import ../rules/draft { Place, Square }
import ../rules/pattern { Pattern, Way, frame_count }
import ../rules/stops { Cover }
import ../rules/stretch { Face }
import ../story
import ../trial
import ../workshop

const first_place = draft.spool_place(Source { way: :warp, index: 0 })

// The paper is one stop for the Tab key, and the arrow keys move about on it.
var cursor = first_place

live tab_stop = if has_button(@cursor) { @cursor } else { first_place }

fn has_button(place: Place) -> Bool {
  draft.square_at(workshop.pattern, place) is not none or has_toll(place)
}

fn has_toll(place: Place) -> Bool {
  for way in Way.all {
    for index in 0..workshop.pattern.size(way) {
      source = Source { way, index }
      if draft.toll_place(source) == place { return marks.toll(source) is not none }
    }
  }

  false
}

fn move_cursor(event: KeyEvent) {
  (dx, dy) = match event.key {
    "ArrowLeft" => (-1, 0)
    "ArrowRight" => (1, 0)
    "ArrowUp" => (0, -1)
    "ArrowDown" => (0, 1)
    else => return
  }

  event.prevent_default()
  next = Place { x: @tab_stop.x + dx, y: @tab_stop.y + dy }
  if has_button(next) { Window.focus("square-{next.x}-{next.y}") }
}

// The grid line before a place's x or y. CSS counts its lines from 1.
fn line_before(at: Int) -> Int { at + 1 }

pub view Draft() {
  live pattern = workshop.pattern

  <div
    class="paper"
    role="group"
    aria-label="Pattern"
    style.--warps="{@pattern.warps.size}"
    style.--wefts="{@pattern.wefts.size}"
    on.keydown={move_cursor(event)}
    on.pointerleave={inspector.point_at([])}
  >
    <FrameCords first_x={draft.first_raise_x(@pattern)}/>
    if trial.shuttle_row is some(row) {
      <span class="shuttle" style.grid-row="{line_before(draft.first_row_y + row)}"></span>
    }
    for y in 0..draft.height(@pattern) {
      for x in 0..draft.width(@pattern) {
        if draft.square_at(@pattern, Place { x, y }) is some(square) {
          if spool_of(square) is some(source) {
            <Spool source={source} square={square}/>
          } else {
            <SquareButton place={Place { x, y }} square={square}/>
          }
        }
      }
    }
    if inspector.followed is some(thread) {
      <FollowedSource source={damage.source(@pattern, thread)}/>
    }
  </div>
}

// A ring round the thread of the repeat, from its spool to its last crossing.
view FollowedSource(source: Source) {
  live spool = draft.spool_place(source)

  if source.way == :warp {
    <span
      class="followed"
      style.grid-column="{line_before(@spool.x)}"
      style.grid-row="{line_before(@spool.y)} / {line_before(draft.height(workshop.pattern))}"
    ></span>
  } else {
    <span
      class="followed across"
      style.grid-column="{line_before(@spool.x)} / {line_before(draft.first_raise_x(workshop.pattern))}"
      style.grid-row="{line_before(@spool.y)}"
    ></span>
  }
}

// Each cord leads from a frame's line of ties, round a corner, to its column of raises.
view FrameCords(first_x: Int) {
  <span class="caption" style.grid-column="{line_before(first_x)} / -1">"Frames"</span>
  for frame in 0..frame_count {
    number = frame + 1
    <span
      class="cord"
      class.raised={trial.shuttle_row is some(row) and workshop.pattern.weft(row).raises[frame]}
      aria-hidden="true"
      style.grid-column="{line_before(first_x)} / span {number}"
      style.grid-row="{line_before(draft.first_frame_y + frame)} / {line_before(draft.first_row_y)}"
    >
      <b>"{number}"</b>
    </span>
  }
}

// Any button on the paper. The arrow keys find it at `place`, and the pointer or the focus lights
// up the threads of its `square`.
view PaperButton(place: Place, square: Square, children: view(), ...button) {
  live is_tab_stop = place == @tab_stop

  <button
    id="square-{place.x}-{place.y}"
    class="plain"
    tabindex={if @is_tab_stop { 0 } else { -1 }}
    on.focus={
      @cursor = place
      inspector.point_at(threads_of(square))
    }
    on.blur={inspector.point_at([])}
    on.pointerenter={inspector.point_at(threads_of(square))}
    ...
  >
    children()
  </button>
}

// A tie, a raise or a crossing. One view draws them all, so that a square keeps the focus when a
// change of size turns it from one into another.
view SquareButton(place: Place, square: Square) {
  live look = look_of(workshop.pattern, square)
  live is_opened = square is :crossing(column, row) and marks.is_opened(column, row)
  live covers = covers_of(square)
  live note = if @is_opened { ", pulled open" } else { "" }

  <PaperButton
    place={place}
    square={square}
    class="square {@look.kind}"
    class.opened={@is_opened}
    style.grid-column="{line_before(place.x)}"
    style.grid-row="{line_before(place.y)}"
    style.--dye={@look.dye?.color}
    style.--sheen={@look.dye?.sheen}
    aria-label="{@look.label}{@note}{@covers.map(describe_cover).join("")}"
    aria-pressed={@look.is_on}
    on.click={workshop.mend(:click(place, brush.yarn))}
  >
    for i, cover in @covers key i {
      <span class="stretch along-{cover.way.name} {cover.face.name}"></span>
    }
  </PaperButton>
}

// A thread's spool, and its "−N" mark if it lost any copies.
view Spool(source: Source, square: Square) {
  live place = draft.spool_place(source)
  live look = look_of(workshop.pattern, square)
  live number = source.index + 1
  live toll = marks.toll(source)
  live note = @toll.map(it => ", {it.lost} of {it.woven} pulled free") else ""

  <PaperButton
    place={@place}
    square={square}
    class="square {@look.kind}"
    class.warp={source.way == :warp}
    class.two-digits={@number >= 10}
    class.lost={@toll is not none}
    style.grid-column="{line_before(@place.x)}"
    style.grid-row="{line_before(@place.y)}"
    style.--dye={@look.dye?.color}
    aria-label="{@look.label}{@note}"
    on.click={workshop.mend(:click(@place, brush.yarn))}
  >
    "{@number}"
  </PaperButton>
  if @toll is some(toll) {
    // The grid has no cell off the paper, so this takes the spool's, and its style moves it out.
    <PaperButton
      place={draft.toll_place(source)}
      square={square}
      class="toll {source.way.name}"
      style.grid-column="{line_before(@place.x)}"
      style.grid-row="{line_before(@place.y)}"
      aria-label="−{toll.lost} on {story.noun(source.way)} {@number}: follow the first to go"
      on.click={marks.follow_first_lost(source)}
    >
      <small>"−{toll.lost}"</small>
    </PaperButton>
  }
}

fn covers_of(square: Square) -> List<Cover> {
  :crossing(column, row) = square else return []
  Face.all
    .flat_map(face => Way.all.map(way => Cover { column, row, way, face }))
    .filter(cover => marks.is_snagged(cover))
}

fn describe_cover(cover: Cover) -> Text {
  ", {story.noun(cover.way)} snagged {if cover.face == :top { "on top" } else { "underneath" }}"
}

fn spool_of(square: Square) -> Source? {
  match square {
    :warp_yarn(index) => Source { way: :warp, index }
    :weft_yarn(index) => Source { way: :weft, index }
    else => none
  }
}

fn threads_of(square: Square) -> List<Source> {
  match square {
    :warp_yarn(index) | :tie(index, _) => [Source { way: :warp, index }]
    :weft_yarn(index) | :raise(index, _) => [Source { way: :weft, index }]
    :crossing(column, row) => [
      Source { way: :warp, index: column },
      Source { way: :weft, index: row },
    ]
  }
}

data Look { kind: Literal, label: Text, dye: dye.Dye? = none, is_on: Bool? = none }

fn look_of(pattern: Pattern, square: Square) -> Look {
  match square {
    :warp_yarn(column) => spool_look(story.label(:warp, column), pattern.warp(column).yarn)
    :weft_yarn(row) => spool_look(story.label(:weft, row), pattern.weft(row).yarn)
    :tie(column, frame) => Look {
      kind: "tie",
      label: "{story.label(:warp, column)} on frame {frame + 1}",
      dye: dye.of(pattern.warp(column).yarn),
      is_on: pattern.warp(column).frame == frame,
    }
    :raise(row, frame) => Look {
      kind: "raise",
      label: "{story.label(:weft, row)} raises frame {frame + 1}",
      is_on: pattern.weft(row).raises[frame],
    }
    :crossing(column, row) => {
      is_over = pattern.top_at(column, row) == :warp
      Look {
        kind: "crossing",
        label: "{story.label(:warp, column)} over row {row + 1}",
        dye: dye.of(if is_over { pattern.warp(column).yarn } else { pattern.weft(row).yarn }),
        is_on: is_over,
      }
    }
  }
}

fn spool_look(name: Str, yarn: pattern.Yarn) -> Look {
  Look {
    kind: if yarn is :magic | :ash { "spool pale" } else { "spool" },
    label: "{name}: {dye.of(yarn).label}",
    dye: dye.of(yarn),
  }
}
