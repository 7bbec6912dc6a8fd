// The trench that's open.
import shading { Vec2 }
import ../rules/trench { Trench }

pub var trench: Trench? = none

pub fn lay(press: Vec2, release: Vec2) { @trench = Trench(press, release) }

pub fn fill_in() { @trench = none }
