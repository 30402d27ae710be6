// Each line has the forms of one word, and no two lines are the same word.
const words = """
  walk walks walked walking
  pick picks picked picking
  stop stops stopped stopping
  hope hopes hoped hoping
  hop hops hopped hopping
  dance dances danced dancing
  carry carries carried carrying
  try tries tried trying
  play plays played playing
  die dies died dying
  tie ties tied tying
  use uses used using
  us
  add adds added adding
  agree agrees agreed agreeing
  need needs needed needing
  see sees seeing
  seed seeds
  go goes going
  do does doing
  be being
  bed beds
  bee bees
  box boxes
  watch watches watched
  kiss kisses kissed
  bus buses
  gas gases
  virus viruses
  focus focuses focused
  house houses
  potato potatoes
  shoe shoes
  eye eyes
  movie movies
  city cities
  travel travels traveled travelled travelling
  fill fills filled
  file files filed
  visit visits visited visiting
  open opens opened opening
  prefer prefers preferred
  continue continues continued continuing
  glue glued
  quote quoted
  guide guides guided
  type types typed
  snow snows snowed
  fix fixes fixed
  panic panicked
  taste tastes tasted
  change changes changed changing
  build builds building buildings
  sing sings singing
  ring rings ringing
  range ranges ranged ranging
  breath breaths
  breathe breathes breathed breathing
  unit units
  unite united
  big bigger biggest
  happy happier happiest
  late later latest
  maria maria's
  child child's
  thing things
  the
  these
  her
  hers
  here
  on
  one ones
  not
  note notes noted
  new newer
  news
  even
  evening evenings
  corn
  corner corners
  for
  forest
  it
  its
  it's
  let lets letting
  let's
  hi
  his
  a
  as
  i
  is
  red
  she
  shed sheds
  café cafés
  """

test "the forms of a word have one stem" {
  for line in words.lines() {
    forms = line.words().list()
    for form in forms { expect (form, stem(form)) == (form, stem(forms[0])) }
  }
}

test "different words have different stems" {
  var owners = Map<Text, Text>()
  for line in words.lines() {
    (word, _) = line.cut(' ')
    expect owners.get_or_insert(stem(word), word) == word
  }
}

expect stem("RAINED") == stem("rain")

test "anything has a stem" (start: Text) {
  for ending in ["", "s", "es", "ed", "ing", "y", "e", "'s"] { _ = stem("{start}{ending}") }
}

// The rest of this file goes the other way from `stem`: it spells the forms of plain words by the
// rules of a school grammar.

const verbs = """
  accept ache add admire advise afford age agree allow answer appear apply argue arrange arrive
  ask attack avoid bake bathe behave believe belong blame boil borrow bounce boycott brake breathe
  brush burn bury bus butt buzz call camp cancel canoe care carry cause change charge chase cheat
  check cheer chew clean clear climb close coach collect comb compare complain complete continue
  cook copy correct cough count cover crash crawl create cross cry cure cycle damage dance dare
  decide delay deliver deny depend describe destroy develop dial die disagree discover discuss
  divide dream dress drown dry dye earn embarrass employ empty end enjoy enter equal escape exceed
  excuse exist expect explain explore eye face fail fasten fear fetch fill film finish fire fix
  float flood flow focus fold follow force free frighten fry fuel gather glue greet guarantee
  guard guess guide hammer hand happen hate head heat help honor hope hunt hurry ice ignore
  imagine include interest invent invite iron join joke judge jump kick kill kiss knock label land
  last laugh learn lick lie lift light like limit list listen live load lock look love lower
  manage mark marry match matter mean measure melt mess mind miss mix move name need note notice
  obey offer open order owe own pack paint park pass paste pause pedal peel phone pick plant play
  please point pour practice pray prepare press prevent print proceed produce promise protect pull
  pump punish purr push question queue race rain reach receive refuse relax remain remember remind
  remove repair repeat reply rescue return rock roll ruin rule rush sail save scare scream search
  serve settle sew share shave shout sigh sign skate ski smell smile smoke sneeze snow spell spill
  spoil stare start stay stress study succeed suffer suggest supply suppose surprise switch talk
  taste tax tease thank tick tie tiptoe tire touch tour train travel treat trust try turn type
  unite upload use visit wait walk want warn wash waste watch water wave weigh welcome whisper
  whistle wipe wish wonder work worry yawn yell
  """

// These double their last letter before -ed and -ing.
const doubling_verbs = """
  admit beg chop clap control drag drop embed fit gas grab hop hug hum jog kidnap knit nod occur
  plan prefer program quiz rob rub shop shred sip skip slip step stir stop tap trap trip wrap zip
  """

const nouns = """
  ad alias area atlas baby bed bee bias bonus box boy building bureau cactus campus canvas cd
  ceiling christmas church circus city class cookie day dish dvd echo egg emu evening family
  feeling fly fox glass guru haiku hero horse house hundred id idea inn iris key king kiwi lens
  meeting menu million morning movie nurse octopus pc photo piano pie plateau potato prize radio
  ring shed shoe sibling size sled sofa spring story string taxi thermos thing thousand toe tomato
  tree tutu tv virus walrus wedding wing zoo
  """

fn before_y(word: Str) -> Str? {
  rest = try word.strip_suffix("y")
  if rest[rest.size - 1] is 'a' | 'e' | 'o' | 'u' { none } else { rest }
}

fn with_s(word: Str) -> Text {
  if word == "quiz" { return "quizzes" }
  if before_y(word) is some(rest) { return "{rest}ies" }

  needs_e = ["s", "x", "z", "ch", "sh"].any(ending => word.ends_with(ending))
    or ["echo", "hero", "potato", "tomato"].has(word)
  if needs_e { "{word}es" } else { "{word}s" }
}

fn with_ed(verb: Str) -> Text {
  if before_y(verb) is some(rest) { "{rest}ied" } else { "{verb.trim_suffix("e")}ed" }
}

fn with_ing(verb: Str) -> Text {
  if verb.strip_suffix("ie") is some(rest) { return "{rest}ying" }

  keeps_e = ["ee", "oe", "ye"].any(ending => verb.ends_with(ending))
  if keeps_e { "{verb}ing" } else { "{verb.trim_suffix("e")}ing" }
}

// Each plain word, with its regular forms.
fn spelled_forms() -> List<(Text, List<Text>)> {
  var all = List<(Text, List<Text>)>()
  for verb in verbs.words() {
    all.push((verb, [with_s(verb), with_ed(verb), with_ing(verb)]))
  }

  for verb in doubling_verbs.words() {
    doubled = "{verb}{verb.last_bytes(1)}"
    all.push((verb, [with_s(verb), "{doubled}ed", "{doubled}ing"]))
  }

  for noun in nouns.words() { all.push((noun, [with_s(noun), "{noun}'s"])) }

  // A word that's listed as an exception is the likeliest to go wrong.
  for word in word_lists.takes_es { all.push((word, ["{word}es"])) }
  for word in word_lists.keeps_e { all.push((word, [with_s(word), with_ed(word)])) }
  for verb in word_lists.verbs_in_ee { all.push((verb, [with_ed(verb), with_ing(verb)])) }
  all
}

test "every regular form of a common word is grouped with it" {
  strays = spelled_forms().flat_map(((word, forms)) => forms.filter(it => stem(it) != stem(word)))
  expect strays.join(" ") == ""
}

test "no two of those words are grouped" {
  var owners = Map<Text, Text>()
  for (word, _) in spelled_forms() { expect owners.get_or_insert(stem(word), word) == word }
}
