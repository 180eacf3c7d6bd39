// The squared paper on which the pattern is set.
import ../brush
import ../inspector
import ../marks
import ../paint/dye
import ../rules/damage { Source }
import ../rules/draft { Place, Square }
import ../rules/pattern { Pattern, Way, frame_count }
import ../rules/stops { Cover }
import ../rules/stretch { Face }
import ../story
import ../trial
import ../workshop

const first_place = Place { x: 1, y: 0 }

// The paper is one stop for the Tab key, and the arrow keys move about on it.
var cursor = first_place

live tab_stop = if has_button(@cursor) { @cursor } else { first_place }

fn has_button(place: Place) -> Bool {
  if draft.square_at(workshop.pattern, place) is not none { return true }

  // A spool's mark is one step off the paper.
  if min(place.x, place.y) != -1 { return false }
  nearest = draft.square_at(workshop.pattern, Place { x: max(place.x, 0), y: max(place.y, 0) })
  nearest is some(square) and spool_of(square) is some(source) and marks.toll(source) is not none
}

fn move_cursor(event: KeyEvent) {
  (dx, dy) = match event.key {
    "ArrowLeft" => (-1, 0)
    "ArrowRight" => (1, 0)
    "ArrowUp" => (0, -1)
    "ArrowDown" => (0, 1)
    else => return
  }

  event.prevent_default()
  next = Place { x: @tab_stop.x + dx, y: @tab_stop.y + dy }
  if has_button(next) { Window.focus("square-{next.x}-{next.y}") }
}

pub view Draft() {
  live pattern = workshop.pattern

  <div
    class="paper"
    role="group"
    aria-label="Pattern"
    style.--warps="{@pattern.warps.size}"
    style.--wefts="{@pattern.wefts.size}"
    on.keydown={move_cursor(event)}
    on.pointerleave={inspector.point_at([])}
  >
    <FrameCords first_x={1 + @pattern.warps.size}/>
    if trial.shuttle_row is some(row) {
      <span class="shuttle" style.grid-row="{draft.first_row_y + row + 1}"></span>
    }
    for y in 0..draft.height(@pattern) {
      for x in 0..draft.width(@pattern) {
        if draft.square_at(@pattern, Place { x, y }) is some(square) {
          <SquareButton place={Place { x, y }} square={square}/>
        }
      }
    }
    if inspector.followed is some(thread) {
      <FollowedSource source={damage.source(@pattern, thread)}/>
    }
  </div>
}

// A ring round the thread of the repeat, from its spool to its last crossing.
view FollowedSource(source: Source) {
  if source.way == :warp {
    <span
      class="followed"
      style.grid-column="{source.index + 2}"
      style.grid-row="1 / span {draft.height(workshop.pattern)}"
    ></span>
  } else {
    <span
      class="followed across"
      style.grid-column="1 / span {1 + workshop.pattern.warps.size}"
      style.grid-row="{draft.first_row_y + source.index + 1}"
    ></span>
  }
}

// Each cord leads from a frame's line of ties, round a corner, to its column of raises.
view FrameCords(first_x: Int) {
  <span class="caption" style.grid-column="{first_x + 1} / -1">"Frames"</span>
  for frame in 0..frame_count {
    <span
      class="cord"
      class.raised={trial.shuttle_row is some(row) and workshop.pattern.weft(row).raises[frame]}
      aria-hidden="true"
      style.grid-column="{first_x + 1} / span {frame + 1}"
      style.grid-row="{frame + 2} / {draft.first_row_y + 1}"
    >
      <b>"{frame + 1}"</b>
    </span>
  }
}

view SquareButton(place: Place, square: Square) {
  live look = look_of(workshop.pattern, square)
  live toll = if spool_of(square) is some(source) { marks.toll(source) } else { none }
  live is_weak = square is :crossing(column, row) and marks.is_weak(column, row)
  live covers = covers_of(square)
  live note = if @toll is some(toll) {
    ", {toll.lost} of {toll.woven} pulled free"
  } else if @is_weak {
    ", pulled open"
  } else {
    ""
  }

  <button
    id="square-{place.x}-{place.y}"
    class="plain square {@look.kind}"
    class.warp={square is :warp_yarn(_)}
    class.two-digits={spool_of(square) is some(source) and source.index + 1 >= 10}
    class.lost={@toll is not none}
    class.weak={@is_weak}
    style.grid-column="{place.x + 1}"
    style.grid-row="{place.y + 1}"
    style.--dye={@look.dye?.color}
    style.--sheen={@look.dye?.sheen}
    aria-label="{@look.label}{@note}{@covers.map(describe_cover).join("")}"
    aria-pressed={@look.is_on}
    tabindex={if place == @tab_stop { 0 } else { -1 }}
    on.focus={
      @cursor = place
      inspector.point_at(threads_of(square))
    }
    on.blur={inspector.point_at([])}
    on.pointerenter={inspector.point_at(threads_of(square))}
    on.click={workshop.mend(:click(place, brush.yarn))}
  >
    if spool_of(square) is some(source) { "{source.index + 1}" }
    for i, cover in @covers key i {
      <span class="stretch along-{cover.way.name} {cover.face.name}"></span>
    }
  </button>
  if spool_of(square) is some(source) and @toll is some(toll) {
    <TollButton spool={place} source={source} lost={toll.lost}/>
  }
}

view TollButton(spool: Place, source: Source, lost: Size) {
  live place = if source.way == :warp { Place { ..spool, y: -1 } } else { Place { ..spool, x: -1 } }

  <button
    id="square-{@place.x}-{@place.y}"
    class="plain toll {source.way.name}"
    style.grid-column="{spool.x + 1}"
    style.grid-row="{spool.y + 1}"
    aria-label="−{lost} on {story.noun(source.way)} {source.index + 1}: follow the first to go"
    tabindex={if @place == @tab_stop { 0 } else { -1 }}
    on.focus={
      @cursor = @place
      inspector.point_at([source])
    }
    on.blur={inspector.point_at([])}
    on.pointerenter={inspector.point_at([source])}
    on.click={marks.follow_first_lost(source)}
  >
    <small>"−{lost}"</small>
  </button>
}

fn covers_of(square: Square) -> List<Cover> {
  :crossing(column, row) = square else return []
  Face.all
    .flat_map(face => Way.all.map(way => Cover { column, row, way, face }))
    .filter(cover => marks.is_snagged(cover))
}

fn describe_cover(cover: Cover) -> Text {
  ", {story.noun(cover.way)} snagged {if cover.face == :top { "on top" } else { "underneath" }}"
}

fn spool_of(square: Square) -> Source? {
  match square {
    :warp_yarn(index) => Source { way: :warp, index }
    :weft_yarn(index) => Source { way: :weft, index }
    else => none
  }
}

fn threads_of(square: Square) -> List<Source> {
  match square {
    :warp_yarn(index) | :tie(index, _) => [Source { way: :warp, index }]
    :weft_yarn(index) | :raise(index, _) => [Source { way: :weft, index }]
    :crossing(column, row) => [
      Source { way: :warp, index: column },
      Source { way: :weft, index: row },
    ]
  }
}

data Look { kind: Literal, label: Text, dye: dye.Dye? = none, is_on: Bool? = none }

fn look_of(pattern: Pattern, square: Square) -> Look {
  match square {
    :warp_yarn(column) => spool_look("Thread {column + 1}", pattern.warp(column).yarn)
    :weft_yarn(row) => spool_look("Row {row + 1}", pattern.weft(row).yarn)
    :tie(column, frame) => Look {
      kind: "tie",
      label: "Thread {column + 1} on frame {frame + 1}",
      dye: dye.of(pattern.warp(column).yarn),
      is_on: pattern.warp(column).frame == frame,
    }
    :raise(row, frame) => Look {
      kind: "raise",
      label: "Row {row + 1} raises frame {frame + 1}",
      is_on: pattern.weft(row).raises[frame],
    }
    :crossing(column, row) => {
      is_over = pattern.top_at(column, row) == :warp
      Look {
        kind: "crossing",
        label: "Thread {column + 1} over row {row + 1}",
        dye: dye.of(if is_over { pattern.warp(column).yarn } else { pattern.weft(row).yarn }),
        is_on: is_over,
      }
    }
  }
}

fn spool_look(name: Str, yarn: pattern.Yarn) -> Look {
  Look {
    kind: if yarn is :magic | :ash { "spool pale" } else { "spool" },
    label: "{name}: {dye.of(yarn).label}",
    dye: dye.of(yarn),
  }
}
