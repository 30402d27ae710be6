// The screen that lists all of her words and phrases.
import router
import extra/data_table { FilterOption }
import ./app { Layout }
import ./backup_view { BackupSection }
import ./card { StandingBadge, standing_name }
import ./card_dialog { CardDialog }
import ./entries
import ./items { Subject }
import ./study
import ./wording { say }
import ./words { Standing }

view WordsScreen() at "/words" in Layout {
  var opened: Subject? = none
  live is_narrowed = router.query("only") == "no-meaning"
  live all = entries.list(study.glossary, study.meanings, study.current.phrases)
  live rows = if @is_narrowed { @all.filter(entry => entry.needs_meaning()) } else { @all }
  live standings =
    Standing.all.map(it => FilterOption { value: it.name, label: say(standing_name(it)) })
  live columns = [
    data_table.column("name", say(:word_column), cell_class: "wrap", also_shows: ["other_forms"]),
    data_table.column("meaning", say(:my_meaning), cell_class: "wrap"),
    data_table.column("standing", say(:standing_column), options: @standings, searchable: false),
  ]
  live table = data_table.table(@rows, entry => entry.name, @columns, default_sort: "standing")

  <title>{say(:my_words)}</title>
  <main class="flow">
    <hgroup>
      <h1>{say(:my_words)}</h1>
      if @is_narrowed {
        <p>{say(:only_unexplained)}" "<a href="/words">{say(:show_all_words)}</a></p>
      } else {
        <p>{say(:my_words_hint)}</p>
      }
    </hgroup>
    <div class="sheet stack">
      <div class="row tools">
        <data_table.Search table={@table}/>
        <data_table.Filter table={@table} field="standing"/>
      </div>
      <data_table.Table
        table={@table}
        label={say(:my_words)}
        empty={say(if @is_narrowed { :all_explained } else { :no_words_yet })}
      >
        view cell(entry, field) {
          match field {
            "name" => {
              <button class="plain row-link name" lang="en" on.click={@opened = entry.subject}>
                {entry.name}
              </button>
              if not entry.other_forms.is_empty() {
                <small class="muted" lang="en">{entry.other_forms}</small>
              }
            }
            "meaning" => <span class="meaning">{entry.meaning}</span>
            else => <StandingBadge standing={entry.standing}/>
          }
        }
      </data_table.Table>
      <data_table.Footer table={@table}/>
    </div>
    <BackupSection/>
    if @opened is some(subject) {
      <CardDialog subject={subject} on.close={@opened = none}/>
    }
  </main>
}
