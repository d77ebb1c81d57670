// A Session runs the view with no terminal.

test "the floor shows the four dancers below the band" {
  var session = ui.Session.new((40, 10))
  frame = session.render((edit provider) => with ui.View = edit provider { show(:improper) })
  rows = frame.text().lines().map(row => Text(row))
  expect rows[1].contains("band")
  expect rows[3].contains(`/R1\    /L1\`) and rows[5].contains(`/L2\    /R2\`)
}
