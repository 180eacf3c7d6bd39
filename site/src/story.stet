// A flight in words: what each obstacle asks, and what it did.
import ./rules/account { Entry }
import ./rules/cloth { min_catches }
import ./rules/course { Course }
import ./rules/damage
import ./rules/lift { Trim }
import ./rules/logbook { Step }
import ./rules/obstacle { Fall, Obstacle, Patch, max_tilt, min_lift }
import ./rules/pattern { Pattern, Way }
import ./rules/stops { Inspection }
import ./rules/stretch { Stretch }
import ./rules/thread { Thread, all_threads, columns }

pub table briefing(course: Course) -> Str {
  :orchard => "Gold yarn lifts wherever it shows on top, but crows snag it if it runs too far uncaught. Fly this one and see."
  :thicket => "Thorns reach up from below. Keep the underside tight, and the top can still run long."
  :strait  => "The wind picks at the outermost threads. Give the edges to tightly woven wool."
  :bazaar  => "The spool is short and the gates are narrow. Balance the magic about the middle of the carpet."
  :tour    => "Everything at once, with a bigger spool. Rows can be magic too."
}

pub table name(obstacle: Obstacle) -> Str {
  :take_off     => "Take-off"
  :crows(_, _)  => "Crows"
  :thorns(_, _) => "Thorns"
  :gust(_, _)   => "Gust"
  :wall(_)      => "Wall"
  :gate(_)      => "Gate"
  :star(_)      => "Star"
  :home         => "Home"
}

pub fn demand(obstacle: Obstacle) -> Text {
  match obstacle {
    :take_off => "needs {min_lift} lift, and {min_catches} catches in each thread"
    :crows(reach, patch) => "snag stretches of {reach}+ on top, {place(patch)}"
    :thorns(reach, patch) => "snag stretches of {reach}+ underneath, {place(patch)}"
    :gust(reach, edge) => "frays stretches of {reach}+ on the {edge.name} edge"
    :wall(height) => "needs {height} lift"
    :gate(0) => "needs a level carpet"
    :gate(tilt) => "allows {tilt}° of tilt"
    :star(height) => "hangs at {height} lift"
    :home => "is where you started"
  }
}

fn place(patch: Patch) -> Str {
  match (patch.left == 0, patch.right == columns) {
    (true, true) => if patch.front == 0 { "at the front" } else { "at the back" }
    (true, false) => "on the left"
    (false, true) => "on the right"
    (false, false) => "in the middle"
  }
}

pub type Tone = success | warning | danger
pub data Line { tone: Tone, text: Text }

// The log's notes on one stop, given the steps that have been seen there so far.
pub fn notes(steps: [Step]) -> List<Line> {
  last = steps.last() else return []
  var snagged = List<Stretch>(), freed = List<Thread>(), loosened = List<Thread>()
  for i, step in steps {
    match step.event {
      :snagged(stretches) => snagged.extend(stretches)
      :unraveled(lost) if i > 0 and steps[i - 1].event is :unraveled(_) => loosened.extend(lost)
      :unraveled(lost) => freed.extend(lost)
      else => continue
    }
  }

  pattern = last.cloth.pattern
  var lines = List<Line>()
  if not snagged.is_empty() {
    names = name_sources(pattern, snagged.map(it => it.thread))
    lines.push(Line { tone: :warning, text: "Snagged {names}." })
  }

  if not freed.is_empty() {
    verb = if last.stop == 0 { "never properly caught" } else { "pulled free" }
    lines.push(Line { tone: :danger, text: "{freed.size} {verb}: {name_sources(pattern, freed)}." })
  }

  if not loosened.is_empty() {
    text = "That loosened {loosened.size} more: {name_sources(pattern, loosened)}."
    lines.push(Line { tone: :danger, text })
  }

  if outcome(last, is_unharmed: lines.is_empty()) is some(line) { lines.push(line) }
  lines
}

fn outcome(step: Step, is_unharmed: Bool = true) -> Line? {
  trim = lift.trim(step.cloth)
  match step.event {
    :fell(_, fall) => Line { tone: :danger, text: explain(fall, trim) }
    :passed(:star(height)) if trim.lift < height => {
      Line { tone: :warning, text: "Out of reach by {height - trim.lift}." }
    }
    :passed(obstacle) if is_unharmed => Line { tone: :success, text: praise(obstacle, trim) }
    else => none
  }
}

fn praise(obstacle: Obstacle, trim: Trim) -> Text {
  match obstacle {
    :take_off => "Rose with {trim.lift} lift."
    :crows(_, _) | :thorns(_, _) => "Nothing snagged."
    :gust(_, _) => "The edge held."
    :wall(height) => "Cleared with {trim.lift - height} to spare."
    :gate(_) => "Slipped through at {trim.tilt()}°."
    :star(_) => "Picked it!"
    :home => "Landed with {trim.lift} lift."
  }
}

pub fn explain(fall: Fall, trim: Trim) -> Text {
  match fall {
    :sank => "Sank with {trim.lift} lift. It takes {min_lift} to stay up."
    :overturned => "Tipped over at {trim.tilt()}°. A carpet can bear {max_tilt}°."
    :hit_wall => "Hit the wall with only {trim.lift} lift."
    :clipped_gate => "Clipped the gate at {trim.tilt()}° of tilt."
  }
}

pub fn stop_title(stop: Size, obstacle: Obstacle) -> Text { "Stop {stop + 1}, {name(obstacle)}" }

pub fn tally(inspection: Inspection) -> Text {
  opened = inspection.damage.opened().size.with_noun("crossing", "crossings")
  lost = inspection.damage.lost().size.with_noun("thread", "threads")
  "{opened} opened, {lost} lost"
}

pub fn name_thread(pattern: Pattern, thread: Thread) -> Text {
  (kind, source) = (noun(thread.way()), damage.source(pattern, thread))
  "Carpet {kind} {thread.index() + 1}, woven from {kind} {source.index + 1}"
}

pub fn tell_entry(entry: Entry) -> Text {
  "{entry.to_openings} gone to opened crossings, {entry.to_losses} to lost threads. "
    + "{if entry.is_freed { "Pulled free" } else { "Held" }} with {entry.left} left."
}

pub fn noun(way: Way) -> Str {
  if way == :warp { "thread" } else { "row" }
}

// Such as "Thread 3" or "Row 1".
pub fn label(way: Way, index: Size) -> Text {
  word = noun(way)
  "{word[..1].upper_ascii()}{word[1..]} {index + 1}"
}

// Names threads of the carpet by their numbers in the draft, as in "threads 2, 7 and row 1".
pub fn name_sources(pattern: Pattern, threads: [Thread]) -> Text {
  sources = Set.of(threads.map(thread => damage.source(pattern, thread)))
  var parts = List<Text>()
  for way in Way.all {
    var numbers = List<Text>()
    for index in 0..pattern.size(way) {
      if sources.has(damage.Source { way, index }) { numbers.push("{index + 1}") }
    }

    if all_threads().all(thread => thread.way() != way or threads.has(thread)) {
      parts.push("every {noun(way)}")
    } else if not numbers.is_empty() {
      parts.push("{noun(way)}{if numbers.size > 1 { "s" } else { "" }} {numbers.join(", ")}")
    }
  }

  parts.join(" and ")
}
