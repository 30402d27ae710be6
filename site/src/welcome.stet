// What she sees before she has saved any text.
import icons { Icon }
import ./shelf
import ./wording { say }

pub view Welcome() {
  <main class="welcome">
    <div class="stack">
      <h1>{say(:welcome_title)}</h1>
      <p class="lead">{say(:welcome_text)}</p>
      <div class="row">
        <button class="primary" on.click={shelf.add_stories()}>{say(:try_stories)}</button>
        <a class="button" href="/add">{say(:add_text)}</a>
      </div>
      <p class="muted"><Icon name={icons.wifi_off}/>" "{say(:welcome_privacy)}</p>
    </div>
  </main>
}
