// Searches a floating-point function's domain for its largest errors against a more precise
// reference, and maps the regions where its accuracy collapses.

pub module

import ./arithmetic/pair
import ./search/steps

pub type Error = steps.Error
pub type Pair = pair.Pair
