expect decade_name(decade_of(1919)) == "1910s"
expect decade_name(decade_of(1920)) == "1920s"
expect decade_name(decade_of(1989)) == "1980s"

test "spans that only touch share one year" {
  twenties = years_of(1)
  expect twenties.overlap(Span { from: 1929, to: 1935 })?.label() == "1929"
  expect twenties.overlap(Span { from: 1915, to: 1923 })?.label() == "1920–1923"
  expect twenties.overlap(Span { from: 1930, to: 1935 }) is none
}
