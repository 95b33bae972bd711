// The layers of a stream, from the most needed to the least.
//
// What a listener gets is always given as one layer, its top, which stands for that layer and all
// those beneath it. So a choice such as detail without picture can't be written down.

pub type Layer = sound | picture | detail

// Whether a listener with this top layer is sent the packets of a layer.
pub fn Layer.includes(self, layer: Layer) -> Bool {
  claim if layer == :sound { result }
  claim if layer == :picture { result == (self != :sound) }
  claim if layer == :detail { result == (self == :detail) }

  Int(layer) <= Int(self)
}

pub fn lower_of(a: Layer, b: Layer) -> Layer {
  if a.includes(b) { b } else { a }
}
