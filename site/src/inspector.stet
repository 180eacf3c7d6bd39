// How the player has chosen to look at the carpet.
import ./rules/stretch { Face }

pub var face = Face.top

pub fn turn_over() { @face = if @face == :top { :underside } else { :top } }

pub fn reset_for_flight() { @face = :top }
