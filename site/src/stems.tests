// Each line has the forms of one word, and no two lines are the same word.
const words = """
  walk walks walked walking
  pick picks picked picking
  stop stops stopped stopping
  hope hopes hoped hoping
  hop hops hopped hopping
  dance dances danced dancing
  carry carries carried carrying
  try tries tried trying
  play plays played playing
  die dies died dying
  tie ties tied tying
  use uses used using
  us
  add adds added adding
  agree agrees agreed agreeing
  need needs needed needing
  see sees seeing
  seed seeds
  go goes going
  do does doing
  be being
  bed beds
  bee bees
  box boxes
  watch watches watched
  kiss kisses kissed
  bus buses
  gas gases
  virus viruses
  focus focuses focused
  house houses
  potato potatoes
  shoe shoes
  eye eyes
  movie movies
  city cities
  travel travels traveled travelled travelling
  fill fills filled
  file files filed
  visit visits visited visiting
  open opens opened opening
  prefer prefers preferred
  continue continues continued continuing
  glue glued
  quote quoted
  guide guides guided
  type types typed
  snow snows snowed
  fix fixes fixed
  panic panicked
  taste tastes tasted
  change changes changed changing
  build builds building buildings
  sing sings singing
  ring rings ringing
  range ranges ranged ranging
  breath breaths
  breathe breathes breathed breathing
  unit units
  unite united
  big bigger biggest
  happy happier happiest
  late later latest
  maria maria's
  child child's
  thing things
  the
  these
  her
  hers
  here
  on
  one ones
  not
  note notes noted
  new newer
  news
  even
  evening evenings
  corn
  corner corners
  for
  forest
  it
  its
  it's
  let lets letting
  let's
  hi
  his
  a
  as
  i
  is
  red
  she
  shed sheds
  café cafés
  """

test "the forms of a word have one stem" {
  for line in words.lines() {
    forms = line.words().list()
    for form in forms { expect (form, stem(form)) == (form, stem(forms[0])) }
  }
}

test "different words have different stems" {
  var owners = Map<Text, Text>()
  for line in words.lines() {
    (word, _) = line.cut(' ')
    expect owners.get_or_insert(stem(word), word) == word
  }
}

test "anything has a stem" (start: Text) {
  for ending in ["", "s", "es", "ed", "ing", "y", "e", "'s"] { _ = stem("{start}{ending}") }
}
