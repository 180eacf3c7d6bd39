// What the last flight left on the draft. The marks stay while the pattern is mended.
import ./inspector
import ./rules/damage { Damage, Source, Toll }
import ./rules/logbook { Logbook }
import ./rules/stops { Inspection }
import ./trial
import ./workshop

// All that's marked comes from here, so it all hides and returns together.
pub live log: Logbook? = if trial.latest is some(latest)
    and workshop.lineage.takes_marks_from(latest.flight.woven().pattern) {
  latest.flight.log
} else {
  none
}

pub fn can_inspect(stop: Size) -> Bool {
  @log is some(log)
    and stops.is_finished(log, stop, trial.step)
    and not stops.damage_at(log, stop).is_empty()
}

pub live inspection: Inspection? = if @log is some(log) and inspector.chosen_stop is some(stop) {
  stops.inspect(log, stop)
} else {
  none
}

live shown: Damage? = if @inspection is some(inspection) {
  inspection.damage
} else {
  @log.map(it => damage.since_woven(it.steps[trial.step].cloth))
}

pub live weak_spots = @shown?.weak_spots() else Set()

pub live snagged =
  @inspection.map(it => stops.fold_onto_repeat(it.damage.before.pattern, it.snags)) else Set()

pub live has_any = @shown is some(shown) and not shown.is_empty()

// It's none for a thread that lost no copies.
pub fn toll(source: Source) -> Toll? {
  found = try @shown?.toll(source)
  if found.lost > 0 { found } else { none }
}

pub fn follow_first_lost(source: Source) {
  if @log is some(log)
      and @shown is some(shown)
      and stops.first_to_go(log, shown, source) is some(thread) {
    inspector.follow(thread)
  }
}

// The square that the pointer or the focus came to last, whose threads light up in the carpet.
pub var pointed_at: List<Source> = []

pub fn point_at(sources: [Source]) { @pointed_at = sources }
