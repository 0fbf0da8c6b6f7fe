import ./example
import ./join/report { join }
import ./join/rules { Rules }

test "the bands that leave a stop fill it exactly, whatever the window" {
  records = example.sheets().records()
  flow = lay_out(join(records.dockets, records.holds, records.samples, Rules {
    window_hours: each(1, 9, 48, 168),
  }))

  for node in flow.nodes {
    leaving = flow.bands.filter(band => band.from.stop == node.stop)
    last = leaving.last() else continue
    expect (last.from_y + last.thickness - node.y - node.height).abs() < 0.001
  }
}
