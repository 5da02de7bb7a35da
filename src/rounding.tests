fn from_text(text: Str) -> Code {
  round_decimal(text, text.to_float() else panic("not a number"))
}

test "well-known values" {
  expect round(0.0) == 0 and round(-0.0) == 0
  expect round(1.0) == 0x3c00
  expect round(0.1) == 0x2e66
  expect round(65_519.99) == 0x7bff
  expect round(65_520.0) == overflow and round(1e300) == overflow
}

test "the gap below a power of two is half of the gap above it" {
  expect lower_edge(round(2048.0)) == 2047.5
  expect upper_edge(round(2048.0)) == 2049.0
}

test "every code's edges bound exactly the numbers that round to it" {
  expect lower_edge(0) == 0.0
  for code in u16(0)..overflow {
    edge = upper_edge(code)
    expect edge == lower_edge(code + 1)
    expect edge - value(code) == value(code + 1) - edge
    expect round(value(code)) == code
    expect round(edge.nextafter(0.0)) == code
    expect round(edge.nextafter(1e9)) == code + 1
    expect round(edge) == code + code % 2
    expect owns_edges(code) == (round(edge) == code)
  }
}

test "a decimal is rounded once, however close it is to a tie" {
  expect value(from_text("2049")) == 2048.0
  expect value(from_text("2049.00000000000000000001")) == 2050.0
  expect value(from_text("2051")) == 2052.0
  expect value(from_text("2050.99999999999999999999")) == 2050.0
  expect value(from_text("+0.020490E5")) == 2048.0
  expect value(from_text("204900000000000000000001e-20")) == 2050.0
  expect value(from_text("65519.99999999999999999999")) == 65_504.0
  expect from_text("65520") == overflow and from_text("65536.00000000000000000001") == overflow
  expect from_text("2.98023223876953125e-8") == 0
  expect from_text("2.980232238769531250001e-8") == 1
  expect from_text("1e-999") == 0 and from_text("-0") == 0
}

// The decimals on either side are so close that they're the tie itself as an F64.
test "every decimal tie goes to even, and a decimal beside it goes to its own side" {
  for code in u16(0)..overflow {
    tie = upper_edge(code).to_fixed(25)
    digits = tie.replace(".", "")
    last = digits.trim_end_chars("0").size - 1
    below = "{digits[..last]}{digits[last] - '1'}{"9".repeat(digits.size - last + 19)}e-45"
    expect from_text(tie) == code + code % 2
    expect from_text("{tie}00000000000000000001") == code + 1
    expect from_text(below) == code
  }
}
