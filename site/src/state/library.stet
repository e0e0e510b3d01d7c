// The glossary that's being read. It's the sample until the reader has pasted one, so it's never
// empty.
import storage
import ../rules/glossary { Glossary }
import ../rules/pasting
import ./progress

pub const sample: Str = embed "sample.txt"

// Her glossary is saved just as she pasted it, lines that weren't understood included.
live saved = storage.slot("glossary.source", Text(""))
live own_entries = pasting.read(@source).entries
live linked = Glossary(if @is_sample { pasting.read(sample).entries } else { @own_entries })

pub live source = @saved.value
pub live is_sample = @own_entries.is_empty()
pub live glossary = @linked.as_read_by(progress.choices)
pub live departments = @linked.departments()

pub fn save(text: Str) { @saved.set(text) }
