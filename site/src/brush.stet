// The yarn that a click on a spool gives it.
import ./rules/pattern { Yarn }

pub var yarn = Yarn.magic

pub fn pick_up(chosen: Yarn) { @yarn = chosen }
