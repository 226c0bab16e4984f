fn after_shift(first: u16, second: u16, wanted: u16) -> (u16, u16) {
  var depths = List.filled(area, u16(0))
  depths[0] = first
  depths[1] = second
  var lead = Lead(depths)
  lead.shift(0, 1, wanted)
  (lead.depths[0], lead.depths[1])
}

test after_shift {
  10, 5, 3       => (7, 8)
  10, 5, 30      => (0, 15)
  10, 65_533, 10 => (8, 65_535)
}
