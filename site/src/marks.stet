// What the last flight left on the draft, and in each thread's account. The marks stay while the
// pattern is mended, and go along with their threads when it slides.
import ./inspector
import ./rules/account { Entry }
import ./rules/damage { Damage, Source, Toll }
import ./rules/logbook { Logbook }
import ./rules/pattern { Way }
import ./rules/stops { Cover, Inspection }
import ./rules/thread { Thread }
import ./rules/tracing
import ./trial
import ./workshop

// The last flight's log, while its marks fit the pattern on the loom. All that's marked comes from
// here, so it all hides and returns together.
live fitting_log: Logbook? = if trial.last_on_course is some(flown)
    and workshop.lineage.takes_marks_from(flown.flight.log.pattern()) {
  flown.flight.log
} else {
  none
}

pub fn can_inspect(stop: Size) -> Bool {
  @fitting_log is some(log)
    and stops.is_finished(log, stop, trial.step)
    and not stops.damage_at(log, stop).is_empty()
}

pub live inspection: Inspection? = if @fitting_log is some(log)
    and inspector.chosen_stop is some(stop) {
  stops.inspect(log, stop)
} else {
  none
}

live shown: Damage? = if @inspection is some(inspection) {
  inspection.damage
} else {
  @fitting_log.map(it => damage.since_woven(it.steps[trial.step].cloth))
}

// Where each thread and each row of the repeat lay in the pattern that flew.
live flown_columns = flown_places(:warp)
live flown_rows = flown_places(:weft)

fn flown_places(way: Way) -> List<Size> {
  flown = @fitting_log?.pattern() else return []
  List.filled_by(
    flown.size(way),
    index => workshop.lineage.origin(flown, Source { way, index }).index,
  )
}

fn flown_source(source: Source) -> Source? {
  places = if source.way == :warp { @flown_columns } else { @flown_rows }
  Source { ..source, index: try places.get(source.index) }
}

fn flown_crossing(column: Size, row: Size) -> (Size, Size)? {
  (try @flown_columns.get(column), try @flown_rows.get(row))
}

pub live has_slid =
  [@flown_columns, @flown_rows].any(places => places != List.filled_by(places.size, i => i))

live opened_in_repeat = @shown?.opened_in_repeat() else Set()

pub live snagged: Set<Cover> = if @fitting_log is some(log) and @inspection is some(inspection) {
  stops.fold_onto_repeat(log.pattern(), inspection.snags)
} else {
  Set()
}

pub live has_any = @shown is some(shown) and not shown.is_empty()

pub fn is_opened(column: Size, row: Size) -> Bool {
  flown_crossing(column, row) is some(flown) and @opened_in_repeat.has(flown)
}

pub fn is_snagged(cover: Cover) -> Bool {
  (column, row) = flown_crossing(cover.column, cover.row) else return false
  @snagged.has(Cover { ..cover, column, row })
}

// It's none for a thread that lost no copies.
pub fn toll(source: Source) -> Toll? {
  found = try @shown?.toll(try flown_source(source))
  if found.lost > 0 { found } else { none }
}

// Where a thread flew, the catches that it set out with, and where they've gone so far.
pub data Account { flew_as: Thread, catches: Int, entries: List<Entry> }

// It's none while the marks are hidden, and for a thread that had no place in the flight.
pub fn account_of(thread: Thread) -> Account? {
  log = try @fitting_log
  flown = try tracing.flown_as(workshop.lineage, log.pattern(), thread)
  Account {
    flew_as: flown,
    catches: log.steps[0].cloth.catches(flown),
    entries: account.entries(log, flown, trial.step),
  }
}

pub fn follow_first_lost(source: Source) {
  if @fitting_log is some(log)
      and @shown is some(shown)
      and tracing.led_to(workshop.lineage, log, shown, source) is some(thread) {
    inspector.follow(thread)
  }
}
