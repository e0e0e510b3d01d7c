// The glossary that's being read.
import ../rules/document
import ../rules/glossary { Glossary }

const sample: Str = embed "sample.txt"

pub live glossary = Glossary(document.read(sample).entries)
pub live departments = @glossary.departments()
