// The screen where she pastes a text, or opens one from a file.
import icons { Icon }
import router
import uploads
import ./app { Layout }
import ./books
import ./shelf
import ./text_files
import ./wording { Say, say }

// These outlast the screen, so that a look at another one doesn't lose what she pasted.
var title = ""
var body = ""

view AddScreen() at "/add" in Layout {
  var problem: Say? = none

  fn save() {
    saved = books.prepare(@title, @body) else {
      @problem = :no_words
      return
    }

    id = shelf.add(saved, @body)
    (@title, @body) = ("", "")
    router.replace("/read/{id}/1")
  }

  action open(file: File) {
    restart if running

    bytes = await Files.read_bytes(file) else []
    text = text_files.decode(bytes) else {
      @problem = :unreadable_file
      return
    }

    (@title, @body, @problem) = (Files.name(file).trim_suffix(".txt"), text, none)
  }

  <title>{say(:add_text)}</title>
  <main class="flow narrow">
    <hgroup><h1>{say(:add_text)}</h1><p>{say(:add_hint)}</p></hgroup>
    <form on.submit={save()}>
      <label>
        {say(:body_field)}
        <textarea
          lang="en"
          placeholder={say(:body_placeholder)}
          value={edit @body}
          on.input={@problem = none}
        ></textarea>
      </label>
      <label>{say(:title_field)}<input value={edit @title} maxlength="80"/></label>
      if @problem is some(problem) { <p class="alert danger" role="alert">{say(problem)}</p> }
      <footer>
        <uploads.FileButton
          accept=".txt,text/plain"
          multiple={false}
          on.files={for file in value { open(file) }}
        >
          <Icon name={icons.file_text}/>{say(:open_file)}
        </uploads.FileButton>
        <button class="primary">{say(:save_text)}</button>
      </footer>
    </form>
  </main>
}
