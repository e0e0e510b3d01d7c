// The choices that the first version of the page saved, which don't say what word they were for.
// Each covers any word in its passage that has the same meanings, so none can be rewritten as one
// of today's. They're kept as they were, and a Reader falls back on them. No more are ever added.
import json { Json }
import ../choosing { Ambiguity, Choice }

pub data WordlessAmbiguity { passage: Text, options: List<Text> }
pub WordlessAmbiguity is Json

pub type WordlessChoices = Map<WordlessAmbiguity, Choice>

// She made this choice in this passage.
pub spec fn has_said(choices: WordlessChoices, choice: Choice, passage: Text) -> Bool {
  choices.any((saved, said) => said == choice and saved.passage == passage)
}

// Her choice among just these options, or else her first among the same terms.
pub fn choice_like(choices: WordlessChoices, ambiguity: Ambiguity) -> Choice? {
  claim if result is some(choice) { has_said(choices, choice, ambiguity.passage) }

  Ambiguity { passage, options, .. } = ambiguity
  if choices.get(WordlessAmbiguity { passage, options }) is some(choice) { return choice }
  for saved, said in choices {
    if saved.passage == passage and choosing.have_same_terms(saved.options, options) { return said }
  }

  none
}

// Her latest choice among these options, or among only some of them.
pub fn choice_among(choices: WordlessChoices, ambiguity: Ambiguity) -> Choice? {
  claim if result is some(choice) { has_said(choices, choice, ambiguity.passage) }

  var latest: Choice? = none
  for saved, said in choices {
    if saved.passage == ambiguity.passage and saved.options.all(id => ambiguity.options.has(id)) {
      latest = said
    }
  }

  latest
}

pub fn ids(choices: WordlessChoices) -> List<Text> {
  choices.keys().flat_map(saved => [saved.passage] + saved.options)
}

pub fn has_any_in(choices: WordlessChoices, passage: Str) -> Bool {
  choices.any((saved, _) => saved.passage == passage)
}

pub fn forget_in(edit choices: WordlessChoices, passage: Str) {
  choices.retain((saved, _) => saved.passage != passage)
}
