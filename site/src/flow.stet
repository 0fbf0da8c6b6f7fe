// Lays out the drawing of where the dockets and the samples went. Each band's thickness is a count.
import ./join/report { Report }

pub table Stop | label: Str                | column: Int | color: Literal {
  dockets      | "pasted dockets"          | 0           | "var(--own)"
  samples      | "lab samples"             | 0           | "var(--lab)"
  set_aside    | "set aside"               | 1           | "var(--trouble)"
  no_result    | "with no result"          | 1           | "var(--borrowed)"
  met          | "met a good sample"       | 1           | "var(--own)"
  unusable     | "spoiled or out of range" | 1           | "var(--idle)"
  unmatched    | "unmatched"               | 1           | "var(--trouble)"
  untested     | "left untested"           | 2           | "var(--trouble)"
  borrowed     | "borrowed a result"       | 2           | "var(--borrowed)"
  statements   | "on statements"           | 3           | "var(--own)"
}

// They're listed from the top down, so that no two bands cross.
const links: List<(Stop, Stop)> = [
  (:dockets, :set_aside),
  (:dockets, :no_result),
  (:dockets, :met),
  (:samples, :met),
  (:samples, :unusable),
  (:samples, :unmatched),
  (:no_result, :untested),
  (:no_result, :borrowed),
  (:untested, :statements),
  (:borrowed, :statements),
  (:met, :statements),
]

pub data Node { stop: Stop, count: Int, x: F64, y: F64, height: F64 }
pub data Band { from: Node, to: Node, from_y: F64, to_y: F64, thickness: F64 }
pub data Flow { nodes: List<Node>, bands: List<Band>, height: F64 }

const column_xs = [130.0, 450.0, 740.0, 1010.0]
const thickest = 64.0
const least_slot = 12.0
const gap = 13.0

fn count(stop: Stop, report: Report) -> Int {
  collections = report.collections
  match stop {
    :dockets => collections.size + report.set_aside_count()
    :samples => report.samples.size
    :set_aside => report.set_aside_count()
    :no_result => collections.count(it => it.test is not :own(_))
    :met => collections.count(it => it.test is :own(_))
    :unusable => collections.count(it => it.sample is not none and it.test is not :own(_))
    :unmatched => report.samples.size - collections.count(it => it.sample is not none)
    :untested => collections.count(it => it.test is :missing)
    :borrowed => collections.count(it => it.test is :borrowed(_, _))
    :statements => report.statements.sum(it => it.collections.size)
  }
}

pub fn lay_out(report: Report) -> Flow {
  scale = thickest / F64(max(1, max(count(:dockets, report), count(:samples, report))))
  var nodes = List<Node>()
  var bottoms = [0.0; 4]
  for stop in Stop.all {
    height = scale * F64(count(stop, report))
    slot = max(height, least_slot)
    y = bottoms[stop.column] + (slot - height) / 2.0
    nodes.push(Node { stop, count: count(stop, report), x: column_xs[stop.column], y, height })
    bottoms[stop.column] += slot + gap
  }

  // The samples come up from below, and the band that met them runs level to the statements.
  height = max(bottoms[0], bottoms[1]) - gap
  nodes[Int(Stop.samples)].y = height - max(nodes[Int(Stop.samples)].height, least_slot)
  nodes[Int(Stop.statements)].y = nodes[Int(Stop.met)].y - nodes[Int(Stop.no_result)].height
  Flow { nodes, bands: bands_between(nodes), height }
}

fn bands_between(nodes: [Node]) -> List<Band> {
  var bands = List<Band>()
  var sent = List.filled(nodes.size, 0.0), received = List.filled(nodes.size, 0.0)
  for (start, end) in links {
    (from, to) = (nodes[Int(start)], nodes[Int(end)])
    thickness = min(from.height, to.height)
    if thickness == 0.0 { continue }

    bands.push(Band {
      from,
      to,
      from_y: from.y + sent[Int(start)],
      to_y: to.y + received[Int(end)],
      thickness,
    })

    sent[Int(start)] += thickness

    // A docket and its sample become one, so their bands lie on top of each other there.
    if end != :met { received[Int(end)] += thickness }
  }

  bands
}
