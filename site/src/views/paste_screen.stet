// Where the reader pastes her own glossary, and sees how it has been understood.
import icons { Icon }
import router
import storage
import uploads
import extra/code_view { CodeField, Mark }
import widgets/dialog
import widgets/toasts
import ../rules/entry { Skipped }
import ../rules/pasting
import ../state/library
import ./paste_preview { FormatHelp, Preview }

pub view PasteScreen() {
  // Changes that she hasn't yet used are saved too, and are the same in every tab.
  live draft = storage.slot("glossary.draft", Text(""), on.outside_change: show_latest())
  live latest = if @draft.value.is_empty() { library.source } else { @draft.value }
  var text = @latest

  live pasted = pasting.read(@text)
  live is_changed = @text != library.source
  live marks = mark_lines(@text, @pasted.skipped)

  task keep_draft {
    restart on @text

    // To write back what came from another tab could undo what she has typed there since.
    unused: Text = if @is_changed { @text } else { "" }
    if unused != @draft.value { @draft.set(unused) }
  }

  task follow_glossary {
    restart on library.source

    show_latest()
  }

  fn show_latest() { @text = @latest }

  fn use_glossary() {
    // The draft goes first, since there may not be room for both.
    @draft.set("")
    library.save(@text)
    router.push("?")
  }

  action open_file(files: List<File>) {
    restart if running

    content = await Files.read_text(files.first() else return) else {
      toasts.show(
        "That isn't a UTF-8 text file. Try opening it and copying its text.",
        kind: :error,
      )
      return
    }

    has_draft = @is_changed and not @text.is_blank()
    prompt = "Replace the changes that you haven't used?"
    if not has_draft or await dialog.confirm(prompt, accept: "Replace", is_destructive: true) {
      @text = content
    }
  }

  action remove_glossary() {
    skip if running

    if await dialog.confirm(
      "Remove your glossary from this browser?",
      accept: "Remove",
      is_destructive: true,
    ) {
      library.save("")
      @text = ""
    }
  }

  <title>"Your glossary · The Unfolding Glossary"</title>
  <main class="screen">
    <hgroup>
      <h1>"Paste your glossary"</h1>
      <p>"Copy it from a document, a wiki or a spreadsheet. It stays in this browser."</p>
    </hgroup>
    <uploads.DropZone class="stack source" on.files={open_file(value)}>
      <CodeField
        aria-label="Glossary text"
        placeholder="Term: what it means"
        value={edit @text}
        marks={@marks}
      />
      <div class="row">
        <button class="primary" disabled={@pasted.entries.is_empty()} on.click={use_glossary()}>
          "Use this glossary"
        </button>
        <uploads.FileButton
          accept=".txt,.md,.csv,.tsv"
          multiple={false}
          on.files={open_file(value)}
        >
          <Icon name={icons.file_up}/>"Open a file"
        </uploads.FileButton>
        if @text.is_blank() {
          <button class="ghost" on.click={@text = library.sample}>"Fill in the sample"</button>
        }
        if @is_changed {
          <button class="ghost" on.click={@text = library.source}>"Discard changes"</button>
        }
        if not library.is_sample {
          <button class="ghost end" on.click={remove_glossary()}>"Remove my glossary"</button>
        }
      </div>
    </uploads.DropZone>
    <Preview pasted={@pasted}/>
    <FormatHelp/>
  </main>
}

fn mark_lines(text: Str, skipped: [Skipped]) -> List<Mark> {
  lines = text.lines()
  skipped.filter_map(it => Mark { line: it.line, start: 0, end: (try lines.get(it.line - 1)).size })
}
