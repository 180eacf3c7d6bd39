// What the last flight left on the draft. The marks stay while the pattern is mended.
import ./rules/damage { Damage, Source, Toll }
import ./trial
import ./workshop

live shown: Damage? = if trial.latest is some(latest)
    and workshop.lineage.takes_marks_from(latest.flight.woven().pattern) {
  damage.since_woven(latest.flight.log.steps[trial.step].cloth)
} else {
  none
}

pub live weak_spots = @shown?.weak_spots() else Set()
pub live has_any = @shown is some(shown) and not shown.is_empty()

// It's none for a thread that lost no copies.
pub fn toll(source: Source) -> Toll? {
  found = try @shown?.toll(source)
  if found.lost > 0 { found } else { none }
}

// The square that the pointer or the focus came to last, whose threads light up in the carpet.
pub var pointed_at: List<Source> = []

pub fn point_at(sources: [Source]) { @pointed_at = sources }
