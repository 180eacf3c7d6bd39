// What the last flight left on the draft. The marks stay while the pattern is mended.
import ./rules/cloth { Cloth, weave }
import ./rules/damage { Source, Toll }
import ./trial
import ./workshop

live damaged: Cloth? = if trial.latest is some(latest)
    and workshop.lineage.takes_marks_from(latest.flight.woven().pattern) {
  latest.flight.log.steps[trial.step].cloth
} else {
  none
}

pub live weak_spots = if @damaged is some(cloth) { damage.weak_spots(cloth) } else { Set() }
pub live has_any = @damaged is some(cloth) and cloth != weave(cloth.pattern)

// It's none for a thread that lost no copies.
pub fn toll(source: Source) -> Toll? {
  found = damage.toll(try @damaged, source)
  if found.lost > 0 { found } else { none }
}

// The square that the pointer or the focus came to last, whose threads light up in the carpet.
pub var pointed_at: List<Source> = []

pub fn point_at(sources: [Source]) { @pointed_at = sources }
