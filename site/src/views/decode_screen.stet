// Unfolds the jargon in any text, as its sender's department would mean it.
import ../state/library
import ../state/message
import ./unfolder { Unfolder }

pub view DecodeScreen() {
  <title>"Decode a message · The Unfolding Glossary"</title>
  <main class="screen">
    <hgroup>
      <h1>"What did they just say?"</h1>
      <p>"Paste an email or a chat message. Who sent it decides what its words mean."</p>
    </hgroup>
    <div class="fields">
      <label class="text">
        "Message" <textarea value={message.text} on.input={message.set_text(value)}></textarea>
      </label>
      <label class="sender">
        "Sent from"
        <select value={message.sender.label()} on.change={message.set_sender(value)}>
          for department in library.departments key department.label() {
            <option value={department.label()}>
              if department == :general { "I don't know" } else { {department.label()} }
            </option>
          }
        </select>
      </label>
    </div>
    if message.text.is_blank() {
      <p class="empty">"Once there's a message, you can unfold it here."</p>
    } else {
      <Unfolder key="{message.sender.label()} {message.text}" passage={message.passage}/>
    }
  </main>
}
