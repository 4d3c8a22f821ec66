// The old C module, which is in legacy/. legacy.c connects this port to it.
import ./numbers { Digits, Scheme }

// A number as someone typed it. C would stop at a zero byte, and judge only the part before it.
pub type Typed = List<u8> where not it.has(0)

pub port Legacy {
  // Returns none if the text isn't a number.
  clean(typed: Typed) readonly -> Digits?

  accepts(scheme: Scheme, typed: Typed) readonly -> Bool
}
