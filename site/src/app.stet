import icons { Icon }
import site
import widgets/dialog
import widgets/toasts
import widgets/tooltips
import ./rules/asking
import ./rules/prose
import ./state/place { Screen }
import ./state/progress
import ./state/questions
import ./views/circles_screen { CirclesScreen }
import ./views/decode_screen { DecodeScreen }
import ./views/paste_screen { PasteScreen }
import ./views/questions_screen { QuestionsScreen }
import ./views/read_screen { ReadScreen }

const config = site.Config { base: "./" }

// What's proved of `plain_text` is true of all that the page copies, apart from her questions.
claim before Clipboard.write(text) {
  prose.plain_text returned text or asking.open_questions returned text
}

// What she pastes or marks stays in her browser.
claim never uses network

view Page() {
  <div class="shell">
    <header>
      <a class="brand" href="?"><Icon name={icons.map}/>"The Unfolding Glossary"</a>
      <nav aria-label="Screens">
        <ScreenLink screen={:entries}><Icon name={icons.book_open}/></ScreenLink>
        <ScreenLink screen={:decode}><Icon name={icons.message_square_text}/></ScreenLink>
        <ScreenLink screen={:circles} count={progress.circles_found.size}>
          <Icon name={icons.rotate_ccw}/>
        </ScreenLink>
        <ScreenLink screen={:questions} count={questions.open_count}>
          <Icon name={icons.notebook_pen}/>
        </ScreenLink>
        <ScreenLink screen={:paste}><Icon name={icons.clipboard_paste}/></ScreenLink>
      </nav>
    </header>
    match place.screen {
      :entries => <ReadScreen/>
      :decode => <DecodeScreen/>
      :circles => <CirclesScreen/>
      :questions => <QuestionsScreen/>
      :paste => <PasteScreen/>
    }
    <dialog.ConfirmDialog/>
    <toasts.ToastList/>
    <tooltips.Tooltips/>
  </div>
}

view ScreenLink(screen: Screen, count: Int = 0, children: view()) {
  <a href={place.link_to_screen(screen)} aria-current={if place.screen == screen { "page" }}>
    children() {screen.label}
    if count > 0 { <span class="badge count-{screen.name}">"{count}"</span> }
  </a>
}
