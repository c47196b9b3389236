test "an unfinished character is what std takes it for, whatever its first two bytes" {
  ending = each(List<u8>(), [0x7f], [0x80], [0xbf], [0xc0], [0x80, 0x80])
  for pair in 0..=0xffff {
    text = concat([u16(pair).be_bytes(), ending])
    expect finished_size(text) == text.trim_partial_char().size
  }
}
