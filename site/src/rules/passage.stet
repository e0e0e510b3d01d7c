// A text that has been cut at its terms.
import ./entry { Department }
import ./lexicon { Mention }
import ./meaning { Meaning }

// Where a part ends: `short_by` bytes before the end of the name that had this `number` when the
// text was first cut, or of the whole text if that's 0. So a name's stays the same when another is
// cut afresh, and when a gap comes or goes.
pub data End { number: Int, short_by: Int = 0 }

// A term, a gap, or the ordinary words between two of those. Only a term has meanings.
pub data Part {
  text: Text,
  end: End,
  meanings: List<Meaning> = [],
  is_miscased: Bool = false,
  gap: Text? = none,
}

// A definition or a message. `home` is the department that it was written in. `opened` has the
// names that have given way to the shorter ones inside them, outermost first.
pub type Passage {
  pub readonly id: Text,
  pub readonly home: Department,
  pub readonly text: Text,
  pub readonly parts: List<Part>,
  pub readonly opened: List<Part> = [],
}
  // Cutting a text never loses, adds or changes a byte of it.
  claim @parts.flat_map(part => part.text.bytes) == @text.bytes

pub fn Passage.new(id: Str, home: Department, text: Str, mentions: [Mention]) -> Passage {
  claim result.id == id and result.home == home and result.text == text
  claim has_just(mentions, result.parts, text)

  Passage { id, home, text, parts: cut(text, mentions, none) }
}

// Cuts the name at `position` at these mentions in it.
pub fn Passage.open(edit self, position: Int, mentions: [Mention]) {
  require 0 <= position < @parts.size
  claim @id == old @id and @home == old @home and @text == old @text

  name = copy @parts[position]
  inside = cut(name.text, mentions, name.end)
  @parts = @parts[..position] + inside + @parts[position + 1..]
  @opened.push(name)
}

// `name_end` is where `text` ends, if it's a name that's being cut afresh.
fn cut(text: Str, mentions: [Mention], name_end: End?) -> List<Part> {
  claim result.flat_map(part => part.text.bytes) == text.bytes
  claim has_just(mentions, result, text)

  var parts = List<Part>(), done = 0, names = 0
  for mention in mentions {
    Mention { start, end, meanings, is_miscased, gap } = mention
    if done != start {
      plain_end = end_of(0, text.size - start, name_end)
      parts.push(Part { text: between(text, done, start), end: plain_end })
    }

    if gap is none { names += 1 }
    term_end = end_of(if gap is none { names } else { 0 }, text.size - end, name_end)
    parts.push(Part { text: between(text, start, end), end: term_end, meanings, is_miscased, gap })
    done = end
  }

  if done < text.size {
    parts.push(Part { text: between(text, done, text.size), end: end_of(0, 0, name_end) })
  }

  parts
}

fn end_of(number: Int, bytes_left: Int, name_end: End?) -> End {
  outer = name_end else return End { number, short_by: if number == 0 { bytes_left } else { 0 } }
  End { ..outer, short_by: outer.short_by + bytes_left }
}

fn between(text: Str, start: Int, end: Int) -> Str {
  text.slice(start, end) else panic("mentions are in order, and made of whole characters")
}

// The terms and gaps among the parts are just the mentions, with their meanings.
spec fn has_just(mentions: [Mention], parts: [Part], text: Str) -> Bool {
  (every mention in mentions { parts.any(part => is_cut_for(part, mention, text)) })
    and every part in parts {
      (part.meanings.is_empty() and part.gap is none)
        or mentions.any(mention => is_cut_for(part, mention, text))
    }
}

spec fn is_cut_for(part: Part, mention: Mention, text: Str) -> Bool {
  text.slice(mention.start, mention.end) == part.text
    and part.meanings == mention.meanings
    and part.is_miscased == mention.is_miscased
    and part.gap == mention.gap
}
