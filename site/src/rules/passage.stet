// A text that has been cut at its terms.
import ./entry { Department }
import ./lexicon { Mention }
import ./meaning { Meaning }

// A term, or the ordinary words between two terms, which have no meanings. `end` counts the bytes
// up to its end, so it stays the same however the text before it is cut.
pub data Part { text: Text, end: Int, meanings: List<Meaning> = [], is_miscased: Bool = false }

// A definition or a message. `home` is the department that it was written in.
pub type Passage {
  pub readonly id: Text,
  pub readonly home: Department,
  pub readonly text: Text,
  pub readonly parts: List<Part>,
}
  // Cutting a text never loses, adds or changes a byte of it.
  claim @parts.flat_map(part => part.text.bytes) == @text.bytes

pub fn Passage.new(id: Str, home: Department, text: Str, mentions: [Mention]) -> Passage {
  claim result.id == id and result.home == home and result.text == text

  // Its terms are just the mentions, with their meanings.
  claim every mention in mentions { result.parts.any(part => is_cut_for(part, mention, text)) }
  claim every part in result.parts {
    part.meanings.is_empty() or mentions.any(mention => is_cut_for(part, mention, text))
  }

  var parts = List<Part>(), done = 0
  for mention in mentions {
    Mention { start, end, meanings, is_miscased } = mention
    if done != start {
      parts.push(Part { text: between(text, done, start), end: start })
    }

    parts.push(Part { text: between(text, start, end), end, meanings, is_miscased })
    done = end
  }

  if done < text.size {
    parts.push(Part { text: between(text, done, text.size), end: text.size })
  }

  Passage { id, home, text, parts }
}

fn between(text: Str, start: Int, end: Int) -> Str {
  text.slice(start, end) else panic("mentions are in order, and made of whole characters")
}

spec fn is_cut_for(part: Part, mention: Mention, text: Str) -> Bool {
  text.slice(mention.start, mention.end) == part.text
    and part.meanings == mention.meanings
    and part.is_miscased == mention.is_miscased
}
