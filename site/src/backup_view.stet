// The buttons that save a backup, and open one.
import browser
import icons { Icon }
import uploads
import widgets/toasts
import ./backup { Backup }
import ./keeping
import ./shelf
import ./study
import ./today
import ./wording { say }

fn download() {
  text = Backup { notebook: study.current, texts: shelf.saved }.write()
  Files.download(File([text], "words-i-know-{today.read_date()}.json"))
}

action restore(file: File) {
  queue if running

  text = await Files.read_text(file) else ""
  found = backup.read(text) else {
    toasts.show(say(:not_a_backup), kind: :error)
    return
  }

  shelf.add_missing(found.texts)
  study.open_copy(found.notebook)
  toasts.show(say(:backup_restored), kind: :success)
}

pub view BackupSection() {
  <section>
    <h2>{say(:backup_title)}</h2>
    <p class="muted">{say(:backup_hint)}</p>
    <p class="alert {if keeping.is_kept { "success" } else { "warning" }}">
      {say(if keeping.is_kept { :is_kept } else { :may_be_erased })}
    </p>
    <div class="row">
      // A copy that's saved before the texts have loaded would leave them out.
      <button disabled={shelf.is_loading} on.click={download()}>
        <Icon name={icons.download}/>{say(:save_backup)}
      </button>
      <uploads.FileButton
        accept=".json,application/json"
        multiple={false}
        on.files={for file in value { restore(file) }}
      >
        <Icon name={icons.upload}/>{say(:open_backup)}
      </uploads.FileButton>
    </div>
  </section>
}
