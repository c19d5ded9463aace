// The text of a file that she saves her notebook to.
import json { Json }
import ./notebook { Notebook }

// Every field of a notebook has a default, so without this mark `{}` would pass for a blank one.
const mark = "Visual Metaphor Finder notebook"

data NotebookFile is Json { kind: Text, notebook: Notebook }

pub fn file_text(notebook: Notebook) -> Text {
  // A file that she saves is accepted, and gives back the whole of her notebook.
  claim if notebook.is_well_formed() { notebook_in_file(result) == notebook }

  json.encode(NotebookFile { kind: mark, notebook })
}

// This is none unless all of the text is a notebook that this page could have saved.
pub fn notebook_in_file(text: Str) -> Notebook? {
  claim if result is some(notebook) { notebook.is_well_formed() }

  file = json.decode_saved<NotebookFile>(text) catch _ { return none }
  if file.kind == mark and file.notebook.is_well_formed() { file.notebook } else { none }
}
