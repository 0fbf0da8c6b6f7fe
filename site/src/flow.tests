import ./example
import ./join/rules { Rules }
import ./pasting { joined }

test "the bands that leave a stop fill it exactly, whatever the window" {
  flow = lay_out(joined(example.sheets(), rules: Rules { window_hours: each(1, 9, 48, 168) }))
  for node in flow.nodes {
    leaving = flow.bands.filter(band => band.from.stop == node.stop)
    last = leaving.last() else continue
    expect (last.from_y + last.thickness - node.y - node.height).abs() < 0.001
  }
}
