// Everything that the page says. It's kept to easy English, and catalogs/es.json has it in Spanish.
import messages

pub table Say                                 | text: Literal? {
  // The frame, and what several screens say.
  app_name                                    | `Words I Know`
  my_texts                                    | `My texts`
  add_text                                    | `Add a text`
  not_found                                   | `That page isn't here.`
  cancel                                      | `Cancel`

  // The welcome, and deleting a text.
  welcome_title                               | `Read English, and keep every word you learn.`
  welcome_text                                | `Paste any text. Tap the words you don't know, and write what they mean. Your notes come back wherever those words do.`
  welcome_privacy                             | `Everything stays on this device, and works without the internet.`
  try_stories                                 | `Try four short stories`
  word_count(count: Int)                      | `{count, plural, one {# word} other {# words}}`
  delete                                      | `Delete`
  delete_named(title: Text)                   | `Delete {title}`
  delete_question(title: Text)                | `Delete “{title}”?`
  delete_detail                               | `You will keep your words and your meanings.`

  // Adding a text.
  add_hint                                    | `A story, a song, the news, a lesson: anything in English.`
  title_field                                 | `Title (optional)`
  body_field                                  | `English text`
  body_placeholder                            | `Paste it here`
  open_file                                   | `Open a .txt file`
  unreadable_file                             | `That file isn't plain text. Open it, copy its words, and paste them here.`
  no_words                                    | `There are no words to read yet. Paste some English first.`
  save_text                                   | `Save the text`

  // Reading, and the card of a word.
  close                                       | `Close`
  page_of(number: Int, count: Int)            | `Page {number} of {count}`
  previous_page                               | `Previous page`
  next_page                                   | `Next page`
  show_meanings                               | `Show my meanings`
  reading_hint                                | `Tap each word that you don't know.`
  legend_new                                  | `It is still new`
  legend_marked                               | `You are learning it`
  legend_known                                | `You know it`
  standing_new                                | `New`
  standing_marked                             | `Learning`
  standing_known                              | `Known`
  my_meaning                                  | `My meaning`
  meaning_placeholder                         | `In your own words`
  i_know_it                                   | `I know it`
  still_learning                              | `I'm learning it`
  remove_mark                                 | `Remove the mark`
  finish_page                                 | `Finish this page`
  finish_detail(count: Int)                   | `{count, plural, =0 {There are no new words here.} one {# new word is not marked. It will count as known.} other {# new words are not marked. They will count as known.}}`
  page_finished                               | `Page finished`
  text_finished                               | `You finished this text!`
  words_gained(count: Int)                    | `{count, plural, =0 {No new words this time.} one {You know # more word.} other {You know # more words.}}`
  undo                                        | `Undo`
  go_to_page(number: Int)                     | `Go to page {number}`
  choose_next                                 | `Choose the next text`

  // Phrases.
  link_words                                  | `Link it with other words`
  linking_hint                                | `Tap the other words of the phrase. They can be apart, but in the same sentence.`
  save_phrase                                 | `Mark this phrase`
  remove_phrase                               | `Remove the phrase`
  can_separate                                | `Other words can come between`
  phrase_stays_marked                         | `It stays marked until you say that you know it.`
  at_this_place                               | `Words and phrases here`
  legend_phrase                               | `A phrase that you linked`
  remove_question(name: Text)                 | `Remove “{name}” and its meaning?`

  // The forms of a word, and where it is used.
  forms                                       | `Forms of this word`
  not_same_word                               | `Not the same word?`
  tick_forms                                  | `Tick the forms that are a different word.`
  separate                                    | `Separate`
  separate_question(some: Text, others: Text) | `Separate “{some}” from “{others}”?`
  separate_detail                             | `They will never be grouped again. A mark or a meaning stays with the form that you put it on.`
  where_it_appears                            | `In my texts`
  where_it_returns                            | `Where it comes back`
  example_source(title: Text, number: Int)    | `{title}, page {number}`

  // Joining two words.
  same_word_as                                | `Same word as…`
  other_word                                  | `The other word`
  join                                        | `Join`
  join_question(some: Text, others: Text)     | `Join “{some}” with “{others}”?`
  join_detail                                 | `They will be one word in all your texts. You will keep your marks and your meanings.`
  typed_nothing                               | `Type the other word first.`
  typed_no_word                               | `That is not a word. Use letters, and no numbers.`
  typed_several                               | `Type just one word.`
  already_same(form: Text)                    | `“{form}” is already a form of this word.`
  stay_separated(form: Text, other: Text)     | `You separated “{form}” from “{other}”, so these can't be joined.`

  // The library.
  keep_reading                                | `Keep reading`
  read_next                                   | `Read next`
  read_next_hint                              | `The texts where you know the most come first.`
  finished_texts                              | `Finished`
  all_read                                    | `You have started every text. Add another one!`
  level_easy                                  | `Easy for you`
  level_within_reach                          | `Within reach`
  level_stretch                               | `A challenge`
  level_hard                                  | `Many new words`
  you_know(percent: Int)                      | `You know {percent}% of the words to read`
  pages_left(count: Int)                      | `{count, plural, one {# page left} other {# pages left}}`
  learn_to_reach(percent: Int)                | `Learn these to reach {percent}%:`
  helpful_words                               | `Words that would help most`
  helpful_hint                                | `They come up most often in what you have not read yet. Tap ✓ if you know one.`
  no_helpful_words                            | `No new words are waiting for you. Add another text!`
  times(count: Int)                           | `{count, plural, one {once} other {# times}}`
  i_know_named(name: Text)                    | `I know “{name}”`
  now_known(name: Text)                       | `“{name}” is now known.`
  known_total(count: Int)                     | `{count, plural, one {word you know} other {words you know}}`
  marked_total                                | `you are learning`

  // The list of her words, and backups.
  my_words                                    | `My words`
  my_words_hint                               | `Everything that you have marked or learned. Tap one to open it.`
  word_column                                 | `Word`
  standing_column                             | `Status`
  no_words_yet                                | `No words yet. Open a text, and tap a word that you don't know.`
  backup_title                                | `Keep a copy`
  backup_hint                                 | `Your texts and words are only in this browser. Save them in a file to keep them safe, or to take them to another phone. Opening a copy adds what is missing here, and erases nothing.`
  is_kept                                     | `This browser has agreed to keep your texts and words.`
  may_be_erased                               | `This browser may erase your texts and words, so you should save a copy.`
  save_backup                                 | `Save a copy`
  open_backup                                 | `Open a copy`
  backup_restored                             | `The copy was added.`
  not_a_backup                                | `That file is not a copy from this page. Nothing was changed.`
  unreadable_notebook                         | `Your saved words could not be read. If you have a copy, open it in My words.`

  // The three steps under the welcome.
  step_mark                                   | `Mark`
  step_mark_text                              | `Tap a word, or link the pieces of a phrase, and write your own meaning.`
  step_return                                 | `Meet it again`
  step_return_text                            | `Your note shows in every text, and on every regular form: walk, walks, walked.`
  step_next                                   | `Choose well`
  step_next_text                              | `Finish a page, and its unmarked words count as known. Then see which text is within reach.`

  // Practice.
  practice                                    | `Practice`
  due_count(count: Int)                       | `{count, plural, =0 {Nothing is due today} one {# is due today} other {# are due today}}`
  practice_hint                               | `You will see each word or phrase without your meaning. Try to remember it, and then look.`
  nothing_to_practice                         | `There is nothing to practice`
  how_to_get_practice                         | `Mark a word or a phrase in a text, and write its meaning. Then it will come here.`
  next_practice(day: Text)                    | `Next practice: {day}`
  due_now                                     | `now`
  due_tomorrow                                | `tomorrow`
  left_out(count: Int)                        | `{count, plural, one {# is left out, because it has no meaning.} other {# are left out, because they have no meaning.}}`
  write_meanings(count: Int)                  | `{count, plural, one {Write its meaning} other {Write their meanings}}`
  only_unexplained                            | `You are learning these, but they have no meaning. Tap one to write it.`
  all_explained                               | `Everything that you are learning has a meaning.`
  show_all_words                              | `Show all my words`
  start_round                                 | `Start`
  another_round                               | `Another round`
  stop_round                                  | `Stop`
  questions_left(count: Int)                  | `{count, plural, one {# left} other {# left}}`
  show_meaning                                | `Show my meaning`
  remembered                                  | `I remembered`
  not_yet                                     | `Not yet`
  round_result(count: Int, total: Int)        | `You remembered {count, number} of {total, number} the first time.`
  keep_practicing                             | `Keep practicing`
  times_in_a_row(count: Int)                  | `{count, plural, one {You remembered it once.} other {You remembered it # times in a row.}} Do you know it now?`
}

pub Say is translated
