// Points out the definitions that lead back to each other.
import icons { Icon }
import ../rules/circles { Circle }
import ../state/library
import ../state/place
import ../state/progress
import ./ask_button { AskButton }
import ./note_label { NoteLabel }
import ./ring { Ring }

// More terms than this would crowd a ring, so they're only listed.
const most_in_ring = 8

pub view CirclesScreen() {
  live closed = progress.circles_found.filter(circle => circle.is_closed())
  live leaky = progress.circles_found.filter(circle => not circle.is_closed())

  <title>"Circles · The Unfolding Glossary"</title>
  <main class="screen">
    <hgroup>
      <h1>"It isn't you, it's the glossary"</h1>
      <p>"Follow a definition in a circle, and you end up where you began."</p>
    </hgroup>
    if progress.circles_found.is_empty() {
      <p class="empty">"No circles were found in this glossary."</p>
    }
    <CircleGroup class="closed" title="These only lead to each other" group={@closed}>
      "Ask a colleague to explain one of the terms. Note the answer, or mark the term as known."
    </CircleGroup>
    <CircleGroup class="leaky" title="These go round, but lead elsewhere too" group={@leaky}>
      "The other terms that they use may give you a foothold."
    </CircleGroup>
  </main>
}

view CircleGroup(title: Str, group: [Circle], children: view(), ...section) {
  if group.is_empty() { return }
  <section ...>
    <hgroup><h2>{title}</h2><p>children()</p></hgroup>
    <div class="circle-cards">
      for circle in group key circle.members[0] { <CircleCard circle={circle}/> }
    </div>
  </section>
}

view CircleCard(circle: Circle) {
  <article>
    if circle.members.size <= most_in_ring { <Ring members={circle.members}/> }
    for id in circle.members {
      article = library.glossary.article(id)
      <div class="member-row">
        <p class="member">
          <a href={place.link_to(id)}>{article.entry.term}</a>" "
          if article.is_hers() { <NoteLabel/> }
          {article.entry.definition}
        </p>
        <AskButton id={id}/>
      </div>
    }
    if not circle.is_closed() {
      <p class="muted ways-out">
        "They also use"
        for i, id in circle.ways_out key id {
          if i == 0 { " " } else { ", " }
          <a href={place.link_to(id)}>{library.glossary.term(id)}</a>
        }
      </p>
    }
  </article>
}

// Warns that an entry is on a circle, if it is.
pub view CircleNotice(id: Str) {
  way = progress.links.way_round(id) else return
  is_closed = progress.circles_found.any(circle => circle.is_closed() and circle.members.has(id))

  <p class="circle-notice">
    <Icon name={icons.rotate_ccw}/>
    <span>
      if is_closed {
        "This is among definitions that only lead to each other: "
      } else {
        "This definition leads back to itself: "
      }
      <strong>{way.map(stop => library.glossary.term(stop)).join(" → ")}</strong>
    </span>
  </p>
}
