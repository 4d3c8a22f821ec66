// What the slow models share. It's written from the words of the rule, and uses none of the code.
import ./mistakes { Kind }

// Returns the kind of slip that turns one number into the other, if just one does.
pub fn slip_between(meant: Str, typed: Str) -> Kind? {
  if meant.size != typed.size { return none }

  var differing = List<Int>()
  for at in 0..meant.size {
    if meant[at] != typed[at] { differing.push(at) }
  }

  match differing {
    [_] => :substitution
    [a, b] if b == a + 1 and meant[a] == typed[b] and meant[b] == typed[a] => :swap
    else => none
  }
}

// Returns every number with this many digits, smallest first.
pub fn every_number(length: Size) -> List<Text> {
  List.filled_by(Int(10).pow(length), n => n.zero_pad(length))
}
