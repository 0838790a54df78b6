// Layers for the tests that search them without an index.

import ./layers { Layers }

pub fn layers_of(homes: [Home]) -> Layers {
  arranged = arrange(homes, Ranges.of(homes))
  Layers(arranged.homes, arranged.layer_ends)
}
