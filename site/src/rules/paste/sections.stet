// Stage 4 finds the department that each line is in, from the headings above it.
import ../departments
import ../entry { Department }
import ./line { Kind, Level, Line }
import ./syntax

// `around` has the usual departments whose headings it's under.
pub fn departments_of(lines: [Line], kinds: [Kind]) -> List<Department> {
  var found = List<Department>(), around = List<(Level, Department)>(), current = Department.general
  for at, line in lines {
    level = line.level()
    if level is :hashes(_) or (kinds[at] is :heading(name) and not syntax.is_letters(name)) {
      around.truncate(around.find_where(outer => not is_deeper(level, outer.0)) else around.size)
    }

    if kinds[at] is :heading(name)
        and not syntax.is_letters(name)
        and not (at == 0 and has_title(lines, kinds)) {
      own = departments.under_heading(name)
      is_title = departments.is_mere_title(name, is_top: level == :hashes(1))
      if departments.is_usual(name) and not is_title { around.push((level, own)) }
      current = around.last()?.1 else own
    }

    found.push(current)
  }

  found
}

// A department in brackets or on a plain line stands beside those with ## marks.
fn is_deeper(level: Level, outer: Level) -> Bool {
  match level {
    :hashes(count) => count > if outer is :hashes(fewer) { fewer } else { 2 }
    :brackets => false
    :bare => outer is :hashes(_)
  }
}

// A page that begins with its only # heading has a title, unless that names a usual department.
pub fn has_title(lines: [Line], kinds: [Kind]) -> Bool {
  [:heading(name), ..] = kinds else return false
  lines[0].hash_count() == 1
    and not departments.is_usual(name)
    and not lines[1..].any(line => line.hash_count() == 1 and line.form == :marked)
}
