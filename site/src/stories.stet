// Four short stories that were written for this page, so that there's something to read at once.
import ./books { SavedText }

const market: Str = embed "stories/market.txt"
const llama: Str = embed "stories/llama.txt"
const bridge: Str = embed "stories/bridge.txt"
const fog: Str = embed "stories/fog.txt"

// The ids are fixed, so adding the stories twice adds them once.
pub const all: List<(Text, SavedText)> = [
  ("market", SavedText { title: "Market Day", body: market }),
  ("llama", SavedText { title: "The Lost Llama", body: llama }),
  ("bridge", SavedText { title: "The Grass Bridge", body: bridge }),
  ("fog", SavedText { title: "Catching the Fog", body: fog }),
]
