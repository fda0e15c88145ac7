// What several files of tests share.

import ../src/elements { Isotope }

pub fn isotope(mass: F64, abundance: F64) -> Isotope { Isotope { mass, abundance } }
