// The main screen: the index, and the entry that's open.
import icons { Icon }
import widgets/dialog
import ../rules/finding
import ../rules/glossary { Article }
import ../state/library
import ../state/place
import ./ask_button { AskButton }
import ./circles_screen { CircleNotice }
import ./department_badge { DepartmentBadge }
import ./known_box { KnownBox }
import ./term_index { TermIndex }
import ./unfolder { Unfolder }

const entry_id = "entry"

// Otherwise Tab would go on through the rest of the index.
fn focus_entry() { Window.focus(entry_id) }

pub view ReadScreen() {
  <div class="read-screen">
    <aside class="wide-only"><TermIndex on.pick={focus_entry()}/></aside>
    <main class="screen">
      if library.is_sample and place.trail.size == 1 { <Welcome/> }
      <IndexDrawer/>
      if place.trail.last() is some(id) {
        // This takes the focus just before the link is followed, so it has to outlast the entry.
        <section id={entry_id} class="entry" aria-label={library.glossary.term(id)} tabindex="-1">
          <EntryPage key={id} article={library.glossary.article(id)}/>
        </section>
      }
    </main>
  </div>
}

view Welcome() {
  <p class="welcome">
    <span>
      <strong>"Press an underlined word to unfold it."</strong>
      " This is a made-up company's glossary, to try it on."
    </span>
    <a href={place.link_to_screen(:paste)}>"Paste your own"</a>
  </p>
}

// A phone has no room for the index beside the entry.
view IndexDrawer() {
  var is_open = false

  <button class="narrow-only" on.click={@is_open = true}>
    <Icon name={icons.search}/>"Browse all terms"
  </button>
  if @is_open {
    <dialog.Sheet side={:left} aria-label="Index" on.close={@is_open = false}>
      <TermIndex
        on.pick={
          @is_open = false
          focus_entry()
        }
      />
    </dialog.Sheet>
  }
}

view EntryPage(article: Article) {
  <title>"{article.entry.term} · The Unfolding Glossary"</title>
  <header>
    if place.trail.size > 1 { <Trail/> }
    <div class="row">
      <h1>{article.entry.term}</h1>
      if not article.entry.aliases.is_empty() {
        <p class="aliases">{article.entry.aliases.join(", ")}</p>
      }
      <DepartmentBadge department={article.entry.department}/>
      <KnownBox id={article.id} class="end"/>
      <AskButton id={article.id}/>
    </div>
    <Namesakes article={article}/>
    <CircleNotice id={article.id}/>
  </header>
  <Unfolder passage={article.definition}/>
}

view Namesakes(article: Article) {
  live others = finding.namesakes(library.glossary, article)

  if @others.is_empty() { return }
  <p class="row muted namesakes">
    "Not to be confused with"
    for id in @others {
      <a href={place.link_onward(id)}>{library.glossary.article(id).title()}</a>
    }
  </p>
}

view Trail() {
  <nav class="trail" aria-label="Your trail">
    for id in place.trail {
      if place.trail.last() == id {
        <span aria-current="page">{library.glossary.term(id)}</span>
      } else {
        <a href={place.link_onward(id)}>{library.glossary.term(id)}</a>
        <Icon name={icons.chevron_right}/>
      }
    }
  </nav>
}
