test "a line at any angle has a direction, which is that angle" (hundredths: i16) {
  angle = F64(hundredths) / 100.0
  line = line_through(road / 2.0, angle)
  expect (Vector.toward(angle_of(line)) - Vector.toward(angle)).length() < 0.0001
}
