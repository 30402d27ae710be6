// Turns a sentence's tokens into the words that they're forms of.
import ./grouping { Grouping, Word }
import ./sentences { Sentence }

pub fn of(sentence: Sentence, grouping: Grouping) -> List<Word> {
  sentence.tokens.map(token => grouping.word(token.form))
}

// Finding a form's word is slow, so this remembers each one, for going through whole texts.
pub type WordCache { grouping: read Grouping, by_form: Map<Text, Word> = Map() }

pub fn WordCache.new(grouping: Grouping) -> WordCache { WordCache { grouping } }

pub fn WordCache.words_of(edit self, sentence: Sentence) -> List<Word> {
  sentence.tokens.map(
    token => @by_form.get_or_insert_by(token.form, () => @grouping.word(token.form))
  )
}
