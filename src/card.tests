// These ranges are from Unicode's own lists, and not from the library that the code uses.
fn shows_nothing(code: Int) -> Bool {
  match code {
    // Control characters
    0..=0x1f | 0x7f..=0x9f => true
    // The rest of White_Space
    0x20 | 0xa0 | 0x1680 | 0x2000..=0x200a | 0x2028 | 0x2029 | 0x202f | 0x205f | 0x3000 => true
    // Default_Ignorable_Code_Point
    0xad | 0x34f | 0x61c | 0x115f | 0x1160 | 0x17b4 | 0x17b5 | 0x180b..=0x180f => true
    0x200b..=0x200f | 0x202a..=0x202e | 0x2060..=0x206f | 0x3164 | 0xfe00..=0xfe0f => true
    0xfeff | 0xffa0 | 0xfff0..=0xfff8 | 0x1bca0..=0x1bca3 | 0x1d173..=0x1d17a => true
    0xe0000..=0xe0fff => true
    // The empty Braille cell
    0x2800 => true
    else => false
  }
}

test "a text is blank just when each of its characters shows nothing" {
  for code in 0..=0x10_ffff {
    c = Char.of(u32(code)) else continue
    expect is_blank("{c}") == shows_nothing(code)
    expect is_blank("\u{200b}{c} ") == shows_nothing(code)
  }
}
