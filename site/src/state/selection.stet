// The box that's measured.
import ../rules/report { Area }

pub var boxed: Area? = none

// The box that's being dragged out. It replaces the other only when the drag is finished.
pub var sketched: Area? = none

pub live outlined: Area? = if @sketched is none { @boxed } else { @sketched }

pub fn choose(area: Area?) { (@boxed, @sketched) = (area, none) }

pub fn sketch(area: Area?) { @sketched = area }
