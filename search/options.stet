// How much effort a search makes, with any number of arguments.

import ./rows { RegionLimit }

must only panic explicitly

pub data Options {
  // How many inputs to spread over the domain at first. A domain with no more is tried in full.
  samples: Size = 30_000,
  // The most zeros of the reference to find and look around. Each takes about 300 more inputs.
  zeros: Size = 200,
  // The most bad neighborhoods to close in on. Each takes up to 900 more inputs, or a few
  // thousand with several arguments. As many again may be around known inputs.
  neighborhoods: Size = 100,
  // How many of the worst inputs to list.
  worst_count: Size = 5,
  // The most rows in each table. The narrowest rows join worse neighbors to make it fit. Up to 200,
  // it doesn't change which inputs are tried.
  regions: RegionLimit = 40,
  // The same seed always gives the same report.
  seed: Int = 0,
}
