import ./forms

test "separated forms stay together, and apart from the rest" {
  var grouping = Grouping()
  expect grouping.are_grouped("building", "builds")

  grouping.separate([Separation(["building", "buildings"])])
  expect grouping.are_grouped("building", "buildings") and grouping.are_grouped("build", "builds")
  expect not grouping.are_grouped("building", "builds")
}

test "separating the other side too doesn't bring the two together again" {
  var grouping = Grouping()
  grouping.separate([Separation(["paint"])])
  grouping.separate([Separation(["painting"])])
  grouping.separate([Separation(["paint", "painting"])])
  expect not grouping.are_grouped("paint", "painting")
}

fn Grouping.part(edit self, group: [Text], ticked: [Text]) {
  @separate([forms.separation(group, Set.of(ticked))])
}

test "a separation is between the forms that she was asked about" {
  var grouping = Grouping()
  grouping.part(["suit", "suite"], ["suite"])
  grouping.part(["suit", "suites"], ["suites"])
  made = grouping.separations
  expect made.are_separated("suit", "suite") and made.are_separated("suites", "suit")
  expect not made.are_separated("suite", "suites") and not grouping.are_grouped("suite", "suites")
  expect json.try_decode<Grouping>(json.encode(grouping)) == grouping

  // A tab that still runs a release from before joins has to find them.
  expect json.encode(grouping).starts_with(`{"splits":[["suite"],["suites"]],`)
}

test "a separation that was saved with no sides is from every other form of the stem" {
  var grouping = json.decode<Grouping>(`{"splits":[["suite"]]}`)
  if each(false, true) { grouping.part(["suit", "suite"], ["suite"]) }
  made = json.decode<Grouping>(json.encode(grouping)).separations
  expect made.are_separated("suite", "suits") and not made.are_separated("suite", "room")
}

fn Grouping.unite(edit self, form: Text, other: Text) { @join(Join { form, other }) }

// These forms, with a bar between the words that they make.
fn Grouping.sort(self, all: Str) -> Text {
  var by_word = Map<Word, List<Text>>()
  for form in all.words() { by_word.get_or_insert(@word(form), []).push(form) }
  by_word.values().map(group => group.join(" ")).join(" | ")
}

fn go_went_gone() -> Grouping {
  var grouping = Grouping()
  grouping.unite("went", "go")
  grouping.unite("gone", "went")
  grouping
}

test "a join takes in every form of both words, and is saved" {
  grouping = go_went_gone()
  expect grouping.sort("go going went gone goat") == "go going went gone | goat"
  expect grouping.obstacle(Join { form: "going", other: "gone" }) == :same_word
  expect json.try_decode<Grouping>(json.encode(grouping)) == grouping
}

test "separated forms can't be joined, by any of their forms or through a third word" {
  var grouping = Grouping()
  if each(true, false) {
    grouping.part(["leave", "leaves"], ["leaves"])
  } else {
    grouping = json.decode<Grouping>(`{"splits":[["leaves"]]}`)
  }

  grouping.unite("leaves", "leaf")
  grouping.unite("left", "leave")
  wanted = Join { form: each("leaves", "leaf"), other: each("leave", "leaving", "left") }
  expect grouping.obstacle(wanted) == :separated("leaves", "leave")
  grouping.join(wanted)
  expect grouping.sort("leaf leaves leave leaving left") == "leaf leaves | leave leaving left"
}

test "two forms that left a word at different times can be joined, unless she parted them too" {
  var grouping = Grouping()
  had_met = each(false, true)
  grouping.part(if had_met { ["suit", "suite", "suites"] } else { ["suit", "suite"] }, ["suite"])
  grouping.part(["suit", "suites"], ["suites"])
  grouping.unite("suites", "suite")
  expect grouping.sort("suit suits suite suites")
    == if had_met { "suit suits | suite | suites" } else { "suit suits | suite suites" }
}

test "separating the form that two were joined through leaves those two together" {
  var grouping = go_went_gone()
  grouping.part(["go", "gone", "went"], ["went"])
  grouping.unite("went", each("go", "going", "gone"))
  expect grouping.sort("go going gone went") == "go going gone | went"
}

test "separating joined words leaves each with the regular forms that she meets later" {
  var grouping = Grouping()
  grouping.unite("cat", "give")
  grouping.part(["cat", "give"], [each("cat", "give")])
  expect grouping.sort("cat cats give giving") == "cat cats | give giving"
}

test "a joined form can leave with any regular one" {
  var grouping = go_went_gone()
  grouping.part(["go", "gone", "went", "going"], ["going", "went"])
  expect grouping.sort("go goes gone going went") == "go goes gone | going went"
}

type Form = go | goes | going | went | gone | cat | cats
type Step = join(Form, Form) | separate(Form, also_ticked: List<Form>)

// She has met every form here. The model numbers each one's word, and lists the separated pairs.
test "any joins and separations group forms as a plain model does" (steps: List<Step>) {
  var grouping = Grouping(), numbers = [0, 0, 0, 1, 2, 3, 3], apart = List<(Form, Form)>()
  for at, step in steps {
    match step {
      :join(form, other) => {
        grouping.unite(form.name, other.name)
        both =
          Form.all.filter(it => [numbers[Int(form)], numbers[Int(other)]].has(numbers[Int(it)]))
        if not apart.any(((a, b)) => both.has(a) and both.has(b)) {
          for it in both { numbers[Int(it)] = 4 + at }
        }
      }
      :separate(form, also_ticked) => {
        group = Form.all.filter(it => numbers[Int(it)] == numbers[Int(form)])
        ticked = group.filter(it => it == form or also_ticked.has(it))
        grouping.part(group.map(it => Text(it.name)), ticked.map(it => Text(it.name)))
        for a in ticked {
          numbers[Int(a)] = 4 + at
          apart.append(group.filter(b => not ticked.has(b)).map(b => (a, b)))
        }
      }
    }

    expect json.try_decode<Grouping>(json.encode(grouping)) == grouping
    for a in Form.all {
      for b in Form.all {
        expect grouping.are_grouped(a.name, b.name) == (numbers[Int(a)] == numbers[Int(b)])
      }
    }
  }
}
