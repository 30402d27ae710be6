// The common English words that spelling alone would group wrongly, or fail to group.

// These only look as if they had an ending: "news" isn't more than one "new". One that's
// usually a regular form doesn't belong here, since she'd have to join it to its word by hand.
pub const uninflected: Set<Text> = set_of("""
  news goods series species politics physics economics mathematics clothes andes
  besides sometimes towards hers ours yours theirs always perhaps
  evening morning during nothing something anything everything ceiling wedding pudding
  earring herring darling inning outing lightning
  wicked naked sacred hundred rugged ragged crooked embed
  it's he's she's that's there's here's what's who's where's how's let's
  """)

// These take -es, and their last letter isn't itself an ending.
pub const takes_es: Set<Text> =
  set_of("do go bus gas plus yes lens atlas canvas bias alias iris thermos christmas")

// These take -s, though the result looks like "bus" or "has", which have no ending.
pub const takes_s: Set<Text> = set_of("menu guru emu haiku tutu bureau plateau ad id tv cd pc")

// The usual rules would take "dyed" for a form of "die", and leave "quizzes" with two z's.
pub const odd_forms: Map<Text, Text> = Map.of_pairs([("dyed", "dye"), ("quizzes", "quiz")])

// Without its e, each of these would be another word.
pub const keeps_e: Set<Text> = set_of("paste unite humane breathe bathe range morale")

pub const verbs_in_ee: Set<Text> = set_of("agree disagree free guarantee decree referee")

// What's left of a verb without -ed or -ing, where the usual rules wouldn't find the verb again.
pub const odd_spellings: Map<Text, Text> = Map.of_pairs([
  ("dy", "die"), ("di", "die"), ("ly", "lie"), ("li", "lie"), ("ty", "tie"), ("ti", "tie"),
  ("ey", "eye"), ("ow", "owe"), ("panick", "panic"), ("picnick", "picnic"), ("mimick", "mimic"),
  ("quizz", "quiz"), ("fuell", "fuel"), ("diall", "dial"), ("bus", "bus"), ("gass", "gas"),
  ("purr", "purr"), ("butt", "butt"), ("boycott", "boycott"),
])

// Maps "bigger" and "biggest" to "big". It takes a list, since the endings alone would also find
// "corn" in "corner" and "for" in "forest".
pub const plain_adjectives: Map<Text, Text> = comparisons("""
  angry big black bold brave bright broad busy calm cheap clean clear clever close cold cool
  crazy cruel cute dark dear deep dirty dry dull early easy empty fair fast fat few fierce fine
  firm flat fresh friendly full funny gentle grand great green happy hard harsh healthy heavy high
  hot huge hungry kind large late lazy light lonely long loose loud lovely low lucky mad mild
  narrow near neat new nice noisy odd old pale plain polite poor pretty proud pure quick quiet
  rare rich rough rude sad safe shallow sharp short sick silly simple slim slow small smart
  smooth soft soon steep strict strong sunny sweet tall thick thin tidy tight tiny tough true
  ugly warm weak wealthy wet white wide wild wise young
  """)

fn set_of(words: Str) -> Set<Text> {
  var set = Set<Text>()
  for word in words.words() { set.add(word) }
  set
}

fn comparisons(adjectives: Str) -> Map<Text, Text> {
  var plain = Map<Text, Text>()
  for adjective in adjectives.words() {
    start = before_comparing(adjective)
    plain["{start}er"] = adjective
    plain["{start}est"] = adjective
  }

  plain
}

fn before_comparing(adjective: Str) -> Text {
  doubles = ["big", "fat", "flat", "hot", "mad", "sad", "slim", "thin", "wet"].has(adjective)
  if doubles { return "{adjective}{adjective.last_bytes(1)}" }
  if adjective.strip_suffix("y") is some(rest) { return "{rest}i" }

  adjective.trim_suffix("e")
}
