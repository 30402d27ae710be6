// A file with all of her texts and her notebook.
import json { Json }
import ./books { SavedText }
import ./notebook { Notebook }

// Neither field has a default, so that some other JSON file isn't taken for an empty backup.
pub data Backup { notebook: Notebook, texts: Map<Text, SavedText> }
pub Backup is Json { is_saved = true }

pub fn Backup.write(self) -> Text { json.encode(self) }

pub fn read(text: Str) -> Backup? { json.try_decode<Backup>(text) }
