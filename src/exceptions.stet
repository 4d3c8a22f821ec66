// The list of issued numbers that pass only because of the old module's bug.
import json { Json }
import ./numbers { Number }
import ./schemes { is_valid }

pub type Exceptions { pub readonly exceptions: Set<Number> }

// The list is JSON so that a file that was cut short is refused. With a number on each line, it
// would lose some numbers and could list the start of another.
pub Exceptions is Json { is_saved = true }

pub table Verdict | description: Str {
  valid           | "accepted"
  excepted        | "accepted by exception"
  refused         | "refused"
}

pub fn Exceptions.empty() -> Exceptions { Exceptions { exceptions: Set() } }

pub fn Exceptions.size(self) -> Size { @exceptions.size }

// What `check` means by "accepted", with this list.
pub spec fn Exceptions.accepts(self, number: Number) -> Bool {
  is_valid(number) or @exceptions.has(number)
}

pub fn Exceptions.verdict(self, number: Number) -> Verdict {
  claim (result is :valid) == is_valid(number)

  // An exception covers only that exact number.
  claim (result is :excepted)
    == (not is_valid(number) and any listed in @exceptions {
      listed.scheme == number.scheme and listed.digits == number.digits
    })

  if is_valid(number) { :valid } else if @exceptions.has(number) { :excepted } else { :refused }
}

// `accepted` has the issued numbers that the old module accepts.
pub fn Exceptions.needed_for(accepted: [Number]) -> Exceptions {
  claim every number: Number {
    result.exceptions.has(number) == (accepted.has(number) and not is_valid(number))
  }

  // No customer is locked out, and no wrong number gets in unless it was already in use.
  claim every number in accepted { result.verdict(number) is not :refused }
  claim every number: Number {
    if result.verdict(number) is not :refused { is_valid(number) or accepted.has(number) }
  }

  Exceptions { exceptions: Set.of(accepted.filter(number => not is_valid(number))) }
}

pub spec fn Exceptions.is_saved_as(self, source: [u8]) -> Bool {
  text = json.unmarked(source)
  is_utf8(text) and json.means_as_saved(text, self)
}

pub fn Exceptions.to_json(self) -> Text {
  claim json.means_as_saved(result, self)
  claim @is_saved_as(result)

  "{json.pretty(json.encode(self))}\n"
}

pub fn Exceptions.from_json(source: [u8]) -> Exceptions {
  claim if succeeds { result.is_saved_as(source) }

  // So a file can't stand for one list when it's printed, and another when it's read.
  claim every list: Exceptions {
    if list.is_saved_as(source) { succeeds and result == list }
  }

  json.decode_saved<Exceptions>(source)
}

// Saving a list and reading it back loses no exception and adds none.
pub proof fn list_reads_back(list: Exceptions) {
  claim Exceptions.from_json(list.to_json()).exceptions == list.exceptions
}
