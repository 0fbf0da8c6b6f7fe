// A farm's fat or protein through one month, with a dot for each collection that has a result.
import time
import ../join/records { Content, Percent, Quality }
import ../join/statements { Statement }
import ../wording

pub table Component | title: Str {
  fat               | "Fat"
  protein           | "Protein"
}

pub fn Component.of_milk(self, quality: Quality) -> Content {
  if self == :fat { quality.fat } else { quality.protein }
}

const left = 34.0
const right = 330.0
const top = 8.0
const bottom = 92.0

// The ends of the upright axis, in hundredths of a percent.
data Scale { low: Int, high: Int }

fn scale_for(contents: [Content]) -> Scale? {
  (least, most) = (try contents.min(), try contents.max())
  Scale { low: (least.units - 2).floor_div(10) * 10, high: (most.units + 2).ceil_div(10) * 10 }
}

fn Scale.y(self, hundredths: Int) -> F64 {
  bottom - (bottom - top) * F64(hundredths - @low) / F64(@high - @low)
}

fn x(day: Int) -> F64 { left + (right - left) * F64(day) / 31.0 }

pub view Trend(statement: Statement, component: Component) {
  contents =
    statement.collections.filter_map(it => it.quality().map(found => component.of_milk(found)))
  scale = scale_for(contents) else return
  average = component.of_milk(statement.quality else return)

  <figure class="trend trend-{component.name}">
    <figcaption>"{component.title} % by day"</figcaption>
    <svg
      viewBox="0 0 340 112"
      role="img"
      aria-label="{component.title} by day, averaging {average}%"
    >
      for level in [scale.low, scale.high] {
        <line class="grid" x1={left} x2={right} y1={scale.y(level)} y2={scale.y(level)}/>
        <text class="level" x={left - 5.0} y={scale.y(level) + 3.0}>"{Percent.units(level)}"</text>
      }
      for day in [1, 8, 15, 22, statement.month.last_day().day] {
        <text class="day" x={x(day)} y={bottom + 15.0}>"{day}"</text>
      }
      <line
        class="average"
        x1={left}
        x2={right}
        y1={scale.y(average.units)}
        y2={scale.y(average.units)}
      />
      for collection in statement.collections key collection.position {
        content = component.of_milk(collection.quality() else continue)
        <circle
          class.borrowed={collection.test is :borrowed(_, _)}
          cx={x(time.date(collection.docket.at).day)}
          cy={scale.y(content.units)}
          r="3"
          data-tip="{wording.when(collection.docket.at)}: {content}%"
        />
      }
    </svg>
  </figure>
}
