// The whole join in one drawing. Its box keeps one size, so that the sheets don't jump as they're
// filled.
import ../desk
import ../flow { Band, Node, lay_out }

const node_width = 7.0

pub view Overview() {
  live drawing = lay_out(desk.report)
  live nodes = @drawing.nodes.filter(node => node.count > 0)

  <div class="card scroller overview">
    if @nodes.is_empty() {
      <p>"Paste dockets and lab results below, and you'll see here where each of them ends up."</p>
    } else {
      <svg
        viewBox="0 -6 1160 {@drawing.height + 12.0}"
        role="img"
        aria-label={@nodes.map(node => "{node.count} {node.stop.label}").join(", ")}
      >
        for i, band in @drawing.bands key i { <Ribbon band={band}/> }
        for node in @nodes key node.stop { <Stop node={node}/> }
      </svg>
    }
  </div>
}

view Ribbon(band: Band) {
  (left, right) = (band.from.x + node_width, band.to.x)
  middle = (left + right) / 2.0
  thickness = max(band.thickness, 1.0)
  (from_end, to_end) = (band.from_y + thickness, band.to_y + thickness)
  top_edge =
    "M{left} {band.from_y} C{middle} {band.from_y} {middle} {band.to_y} {right} {band.to_y}"
  bottom_edge = "C{middle} {to_end} {middle} {from_end} {left} {from_end}"
  colored_by = if band.to.stop is :met | :statements { band.from.stop } else { band.to.stop }

  <path
    data-band="{band.from.stop.name} {band.to.stop.name}"
    d="{top_edge} v{thickness} {bottom_edge} Z"
    style.fill={colored_by.color}
  />
}

view Stop(node: Node) {
  is_source = node.stop.column == 0

  <rect
    x={node.x}
    y={node.y}
    width={node_width}
    height={max(node.height, 2.0)}
    rx="1"
    style.fill={node.stop.color}
  />
  <text
    class.source={is_source}
    class.on-thin-band={node.height < 16.0}
    x={if is_source { node.x - 7.0 } else { node.x + node_width + 7.0 }}
    y={node.y + node.height / 2.0 + 4.5}
  >
    <tspan>{node.count.with_commas()}</tspan>" {node.stop.label}"
  </text>
}
