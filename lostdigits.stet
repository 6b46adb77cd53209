// Searches a floating-point function's domain for its largest errors against a more precise
// reference, and maps the regions where its accuracy collapses.

pub module

import ./search/steps

pub type Error = steps.Error
