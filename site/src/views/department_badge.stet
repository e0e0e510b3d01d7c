import ../rules/entry { Department }
import ../state/library

const hue_count = 6

// Each department has a color, and General is gray.
pub view DepartmentBadge(department: Department) {
  if library.departments.find(department) is some(place) and place > 0 {
    <span class="badge hue-{(place - 1) % hue_count + 1}">{department.label()}</span>
  } else {
    <span class="badge">{department.label()}</span>
  }
}
