// Where the reader is. All of it is in the address, so that Back and a reload keep her place.
import router
import ./library

pub table Screen | label: Str {
  entries        | "Read"
  decode         | "Decode"
  circles        | "Circles"
  questions      | "Questions"
  paste          | "Your glossary"
}

pub live screen = Screen.from_name(router.query("screen") else "") else :entries

// The entries that she has followed, ending with the one that's open.
pub live trail = trail_in(router.query("trail") else "")

fn trail_in(address: Str) -> List<Text> {
  articles = library.glossary.articles
  ids = address.split(',').list().map(id => Text(id)).filter(id => articles.has(id))
  if ids.is_empty() and articles.keys().first() is some(first) {
    [first]
  } else {
    Set.of(ids).keys()
  }
}

// Opens an entry, and starts a new trail there.
pub fn link_to(id: Str) -> Href { "?trail={id}" }

// Adds an entry to the trail, or goes back to it if it's already there.
pub fn link_onward(id: Str) -> Href {
  if @screen != :entries { return link_to(id) }
  before = @trail[..@trail.find(id) else @trail.size]
  "?trail={(before + [Text(id)]).join(",")}"
}

// The trail comes along, so that she finds her entry again when she returns to it.
pub fn link_to_screen(to: Screen) -> Href { "?screen={to.name}&trail={@trail.join(",")}" }
