test "a whole number keeps its value" (bits: u64) {
  number = each(0, 1, (1 << 52) - 1, Int(bits >> 12))
  claim whole(F64(number)) == number
}
