// Draws a circle's terms round a ring, with an arrow for each link among them.
import unicode
import ../state/library
import ../state/progress

const width = 440.0
const height = 210.0
const radius = 68.0
const inner_radius = 55.0
const full_turn = 6.283185307179586

// An arrow stops this many radians short of a term's dot.
const clearance = 0.19

data Point { x: F64, y: F64 }

// Angles go clockwise from the top.
fn point_at(angle: F64, distance: F64 = radius) -> Point {
  Point { x: width / 2.0 + distance * angle.sin(), y: height / 2.0 - distance * angle.cos() }
}

pub view Ring(members: [Text]) {
  live step = full_turn / F64(members.size)

  <svg
    class="ring"
    viewBox="0 0 {width} {height}"
    role="group"
    aria-label="How these terms lead to each other"
  >
    for from, id in members key id {
      <g>
        for to, target in members if progress.links.leads_to(id, target) key target {
          <Arrow
            from={F64(from) * @step}
            to={F64(to) * @step}
            is_on_rim={to == (from + 1) % members.size}
            label="{library.glossary.term(id)} uses {library.glossary.term(target)}"
          />
        }
        <Stop angle={F64(from) * @step} id={id}/>
      </g>
    }
  </svg>
}

// An arrow to the next term follows the rim, and any other cuts across.
view Arrow(from: F64, to: F64, is_on_rim: Bool, label: Str) {
  (start, end) = if is_on_rim {
    (point_at(from + clearance), point_at(to - clearance))
  } else {
    (
      point_at(from - clearance, distance: inner_radius),
      point_at(to + clearance, distance: inner_radius),
    )
  }

  heading = if is_on_rim { to - clearance } else { (end.y - start.y).atan2(end.x - start.x) }

  <g class="arrow" role="img" aria-label={label}>
    if is_on_rim {
      <path class="shaft" d="M {start.x} {start.y} A {radius} {radius} 0 0 1 {end.x} {end.y}"/>
    } else {
      <path class="shaft" d="M {start.x} {start.y} L {end.x} {end.y}"/>
    }
    <path
      class="head"
      d="M 3 0 L -7 -5 L -7 5 Z"
      transform="translate({end.x} {end.y}) rotate({heading * 360.0 / full_turn})"
    />
  </g>
}

view Stop(angle: F64, id: Str) {
  (dot, label) = (point_at(angle), point_at(angle, distance: radius + 20.0))
  side = angle.sin()

  <circle class.known={progress.knows(id)} cx={dot.x} cy={dot.y} r="6"/>
  <text
    x={label.x}
    y={label.y}
    text-anchor={if side > 0.1 { "start" } else if side < -0.1 { "end" } else { "middle" }}
  >
    {short_name(id, if side.abs() > 0.1 { 18 } else { 40 })}
  </text>
}

// The first of an entry's names that fits, such as its abbreviation.
fn short_name(id: Str, columns: Int) -> Text {
  names = library.glossary.article(id).entry.names()
  unicode.truncate(names.first_where(name => name.char_count() <= columns) else names[0], columns)
}
