import ./grouping { Join }
import ./separations { Separation }

fn meaning(all: Meanings, form: Text, grouping: Grouping = Grouping()) -> Text {
  all.by_word(grouping).get(grouping.word(form))?.text else ""
}

test "a meaning shows on every form of its word, until it's erased" {
  var all = Meanings()
  all.write("carried", "llevar", Grouping())
  expect meaning(all, "carrying") == "llevar" and meaning(all, "car") == ""
  all.write("carries", "", Grouping())
  expect all.by_form.is_empty()
}

test "a meaning leaves with the form that it was last written on" {
  var all = Meanings(), grouping = Grouping()
  all.write("park", "parque", grouping)
  all.write("parking", "estacionamiento", grouping)
  grouping.separate([Separation(["parking"])])
  expect meaning(all, "parking", grouping: grouping) == "estacionamiento"
  expect meaning(all, "park", grouping: grouping) == ""
}

test "an old backup doesn't replace a meaning that she has mended" {
  var earlier = Meanings(), all = Meanings()
  earlier.write("goat", "oveja", Grouping())
  earlier.write("rain", "lluvia", Grouping())
  all.write("goats", "cabra", Grouping())
  all.merge(earlier, Grouping())
  expect meaning(all, "goat") == "cabra" and meaning(all, "rain") == "lluvia"
}

test "meanings that she wrote while two forms were apart both show once they're grouped" {
  var all = Meanings(), apart = Grouping()
  apart.separate([Separation(["means"])])
  all.write("mean", "significar", apart)
  all.write("means", "medios", apart)
  expect meaning(all, "mean") == "medios; significar"
}

test "joined words show each meaning once, in the alphabet's order, and skip one that's blank" {
  (written, shown) = each(
    (["ir", "fue", "ido"], "fue; ido; ir"),
    (["ir", "fue", "ir "], "fue; ir"),
    (["ir", " ir", "ir"], "ir"),
    ([" ", "fue ", " "], "fue "),
    (["Zorro", "árbol", "barco"], "árbol; barco; Zorro"),
    (["papá", "papa", ""], "papa; papá"),
  )
  var all = Meanings()
  for at, form in ["go", "went", "gone"] { all.write(form, written[at], Grouping()) }
  joined = Grouping(joins: [Join { form: "went", other: "go" }, Join { form: "gone", other: "go" }])
  expect meaning(all, "going", grouping: joined) == shown
}
