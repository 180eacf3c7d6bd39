// The pattern on the loom.
import ./rules/book
import ./rules/cloth { weave }
import ./rules/course { Course }

pub var course = Course.orchard
pub var pattern = book.starter(:orchard).pattern()
pub live cloth = weave(@pattern)
