test "the samples can be made whatever the clock says" (today: Date) {
  for day in [
    today,
    Date { year: 1970, month: 1, day: 1 },
    Date { year: 2000, month: 1, day: 20 },
  ] {
    expect book(day).tickets.size == 9
  }
}
