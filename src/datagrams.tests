import ./band

type Few = Int where 0 <= it <= 3
type Time = Int where -3000 <= it <= 3000

// A report, how many more times it's delivered, and how many other reports overtake those copies.
data Report { is_strike: Bool, sensor: Few, time: Time, x: i8, copies: Few, lag: Few }

fn Report.line(self) -> Text {
  start = if @is_strike { "STRIKE surdo s{@sensor}" } else { "AT surdo" }
  "{start} {band.start + @time} {@x} 0"
}

test "however often reports are delivered, a section is where it would be if each came once" (
  reports: [Report; 8],
  is_started: Bool,
) {
  now = band.start + 3000
  fresh = parade.new()
  var once = copy shared_state.current(fresh)
  once.set_section("surdo", band.Drummer { rhythm: band.surdo }.pattern(), now)
  if is_started { once.start(band.start, 120.0, now) }

  var repeated = copy once
  for at, report in reports {
    _ = apply(edit once, report.line(), now)
    _ = apply(edit repeated, report.line(), now)
    for sent, earlier in reports[..at + 1] {
      if sent + earlier.lag != at { continue }
      for _ in 0..earlier.copies { _ = apply(edit repeated, earlier.line(), now) }
    }

    expect repeated.sections.at("surdo").locator.position()
      == once.sections.at("surdo").locator.position()
  }
}
