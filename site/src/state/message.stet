// A colleague's message, which the reader has pasted to decode.
import json { Json }
import storage
import ./library
import ./progress

// No entry has this id, since theirs all have a dot.
const id = "message"
const example = "Time for a quick sync? The lead says that our pipeline has a blocker."

// Each is none until she has set it, and `sender` is a department's label.
data Message { text: Text? = none, sender: Text? = none }
Message is Json

live saved = storage.slot("glossary.message", Message {})
live sender_label: Text = @saved.value.sender else if library.is_sample { "Sales" } else { "" }

pub live text: Text = @saved.value.text else if library.is_sample { example } else { "" }
pub live sender = library.departments.first_where(it => it.label() == @sender_label) else :general

pub live passage =
  library.glossary.reread(library.glossary.link(id, @sender, @text), progress.choosing_reader)

// What she chose for one message mustn't be taken for granted in the next.
pub fn set_text(typed: Str) {
  @saved.change(it => it.text = Text(typed))
  progress.forget_choices_in(id)
}

pub fn set_sender(label: Str) { @saved.change(it => it.sender = Text(label)) }
