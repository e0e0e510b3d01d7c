// Where the reader pastes her own glossary, and sees how it has been understood.
import icons { Icon }
import router
import storage
import uploads
import extra/code_view { CodeField, Mark }
import widgets/dialog
import widgets/toasts
import ../rules/entry { Skipped }
import ../rules/pasting
import ../state/library
import ./paste_preview { FormatHelp, Preview }

pub view PasteScreen() {
  // Changes that she hasn't yet used outlast a reload, and a visit to another screen.
  live draft = storage.slot("glossary.draft", Text(""), area: :session)
  var text = if @draft.value.is_empty() { library.source } else { @draft.value }

  live pasted = pasting.read(@text)
  live is_changed = @text != library.source
  live marks = mark_lines(@text, @pasted.skipped)

  task keep_draft {
    restart on @text

    @draft.set(if @is_changed { @text } else { "" })
  }

  fn use_glossary() {
    library.save(@text)
    @draft.set("")
    router.push("?")
  }

  action open_file(files: List<File>) {
    restart if running

    if await Files.read_text(files.first() else return) is some(content) {
      @text = content
    } else {
      toasts.show(
        "That isn't a UTF-8 text file. Try opening it and copying its text.",
        kind: :error,
      )
    }
  }

  action remove_glossary() {
    skip if running

    if await dialog.confirm(
      "Remove your glossary from this browser?",
      accept: "Remove",
      is_destructive: true,
    ) {
      library.save("")
      @text = ""
    }
  }

  <title>"Your glossary · The Unfolding Glossary"</title>
  <main class="screen">
    <hgroup>
      <h1>"Paste your glossary"</h1>
      <p>"Copy it from a document, a wiki or a spreadsheet. It stays in this browser."</p>
    </hgroup>
    <uploads.DropZone class="stack source" on.files={open_file(value)}>
      <CodeField
        aria-label="Glossary text"
        placeholder="Term: what it means"
        value={edit @text}
        marks={@marks}
      />
      <div class="row">
        <button class="primary" disabled={@pasted.entries.is_empty()} on.click={use_glossary()}>
          "Use this glossary"
        </button>
        <uploads.FileButton
          accept=".txt,.md,.csv,.tsv"
          multiple={false}
          on.files={open_file(value)}
        >
          <Icon name={icons.file_up}/>"Open a file"
        </uploads.FileButton>
        if @text.is_blank() {
          <button class="ghost" on.click={@text = library.sample}>"Fill in the sample"</button>
        }
        if @is_changed {
          <button class="ghost" on.click={@text = library.source}>"Discard changes"</button>
        }
        if not library.is_sample {
          <button class="ghost end" on.click={remove_glossary()}>"Remove my glossary"</button>
        }
      </div>
    </uploads.DropZone>
    <Preview pasted={@pasted}/>
    <FormatHelp/>
  </main>
}

fn mark_lines(text: Str, skipped: [Skipped]) -> List<Mark> {
  lines = text.lines()
  skipped.filter_map(it => Mark { line: it.line, start: 0, end: (try lines.get(it.line - 1)).size })
}
