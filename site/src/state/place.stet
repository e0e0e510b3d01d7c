// Where the reader is. All of it is in the address, so that Back and a reload keep her place.
import router
import ./library

// The entries that she has followed, ending with the one that's open. It's empty only if the
// glossary is.
pub live trail = trail_in(router.query("trail") else "")

fn trail_in(address: Str) -> List<Text> {
  articles = library.glossary.articles
  ids = address.split(',').list().map(id => Text(id)).filter(id => articles.has(id))
  if ids.is_empty() and articles.keys().first() is some(first) {
    [first]
  } else {
    Set.of(ids).keys()
  }
}

// Opens an entry, and starts a new trail there.
pub fn link_to(id: Str) -> Href { "?trail={id}" }

// Adds an entry to the trail, or goes back to it if it's already there.
pub fn link_onward(id: Str) -> Href {
  before = @trail[..@trail.find(id) else @trail.size]
  "?trail={(before + [Text(id)]).join(",")}"
}
