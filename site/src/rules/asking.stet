// The question that comes before a change to the work.
import ./losing { Loss }
import ./proofs { Proofs }

// `effects` has what she's always told, a line each. Without any, she's only asked if the change
// costs her a merged wording. `retry` is what she has to do if another tab gets in first.
pub data Question {
  title: Text,
  accept: Text,
  effects: List<Text> = [],
  retry: Text = "try that again",
}

// What stands below the title. It's empty if there's no need to ask.
pub fn Question.lines(self, lost: [Loss], proofs: Proofs) -> List<Text> {
  fate = if @effects.is_empty() { "will go with it" } else { "will go" }
  @effects + losing.wordings_in_words(lost, fate, proofs)
}
