// Asks the browser not to erase her texts and words when the device is short of space.
import browser
import ./notebook { Notebook }
import ./shelf
import ./study

// A browser that can't be asked answers no.
pub port Keeper {
  has_agreed() within forever -> yes | no

  // Some browsers put the question to her, and she may never answer.
  ask() within forever -> yes | no
}

pub data BrowserKeeper {}

pub BrowserKeeper is Keeper {
  fn has_agreed(self) -> Keeper.has_agreed {
    if not can("persisted") { return :no }
    if await navigator.storage.persisted() catch _ { false } { :yes } else { :no }
  }

  fn ask(self) -> Keeper.ask {
    if not can("persist") { return :no }
    if await navigator.storage.persist() catch _ { false } { :yes } else { :no }
  }
}

fn can(method: Literal) -> Bool {
  navigator.supports("storage") and navigator.storage.supports(method)
}

pub var is_kept = false

live has_work = not shelf.saved.is_empty() or study.current != Notebook()

// This starts with the page and never again, so it asks at most once.
pub task ask_to_keep {
  claim Keeper.ask.calls.size <= 1
  claim before Keeper.ask() { last Keeper.has_agreed() returned :no }

  @is_kept = await Keeper.has_agreed() is :yes
  await until @has_work

  // It may have agreed since, in another tab.
  answer = await Keeper.has_agreed()
  @is_kept = answer is :yes
  if answer is :no { @is_kept = await Keeper.ask() is :yes }
}
