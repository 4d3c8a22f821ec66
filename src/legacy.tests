// These tests call the real C code.

fn clean(text: Str) -> Digits? { Legacy.clean(copy text.bytes) }

fn accepts(scheme: Scheme, text: Str) -> Bool { Legacy.accepts(scheme, copy text.bytes) }

test "cleaning drops separators, reads look-alike letters and keeps leading zeros" {
  expect clean(" 00-12.3/4\t5 ") == "0012345"
  expect clean("OoIl") == "0011"
  expect clean(each("", " - ", "12x3", "+12", "1é2", "１２")) is none
}

// A number has to be cleaned as it was before the changeover, whichever bytes were typed.
test "cleaning skips, reads or refuses each byte as it always did" {
  for code in 1..=255 {
    byte = u8(code)
    expected: Digits? = match byte {
      ' ' | '\t' | '-' | '.' | '/' => "23"
      'O' | 'o' => "203"
      'I' | 'l' => "213"
      '0'..='9' => "2{Char(byte)}3"
      else => none
    }

    expect Legacy.clean(['2', byte, '3']) == expected
  }
}

test "published examples are accepted, and with no other check digit" {
  (scheme, body, check_digit) = each(
    (Scheme.luhn, "7992-7398-71", 3),
    (Scheme.mod11, "8601.11.1794", 7),
    (Scheme.weighted731, "520727", 3),
    (Scheme.verhoeff, "236", 3),
    (Scheme.verhoeff, "142857", 0),
  )
  for digit in 0..10 {
    expect accepts(scheme, "{body}{digit}") == (digit == check_digit)
  }
}

test "a number needs a body and a check digit" {
  expect not accepts(each(Scheme.all), each("", "0", "0x0"))
}

test "the bug: a leading zero doesn't move the weights" {
  expect accepts(:weighted731, "0123")      // 1×7 + 2×3 = 13
  expect not accepts(:weighted731, "0125")  // 0×7 + 1×3 + 2×1 = 5, which is right
}
