// The form in which a chaperone raises a concern, or adds a note to one.
import calls
import locale
import ../../share/limits { max_attached }
import ../../src/concerns { Attached, NoteText }
import ../../src/conversations { Entry }

pub data NewNote { text: NoteText, attached: Attached, with_hold: Bool = false }

// `children` has any more fields, and the buttons.
pub view NoteForm(id: Text, student: Str, mentor: Str, on.send: NewNote, children: view()) {
  // A note may pass on a confidence, so neither the page nor the browser stores a draft.
  // allow(unchecked-edit): The form adds a note, and its ticks are her own.
  <form class="note-form" key={id} data-never-store="" on.submit={await on.send(form)}>
    <div class="alert">
      <p>
        "The fund's coordinators will read your note and what you attach, and so will whoever chaperones this conversation after you. {student} and {mentor} won't. If {student} told you something in confidence, talk with her before you pass it on."
      </p>
    </div>
    <div>
      <label>
        "Your note" <textarea name="text" rows="4" autocomplete="off" required></textarea>
      </label>
    </div>
    <MessagePicker id={id}/>
    children()
  </form>
}

pub fn hold_warning(mentor: Str) -> Text {
  "{mentor} will notice a hold, and can't read or write to any student until a coordinator closes this concern. You can't turn it off."
}

// A message that's ticked stays in the list when she turns the page, so she sees all that she
// sends.
view MessagePicker(id: Text) {
  var start: Int? = none
  var chosen: List<Entry> = []
  live latest = Server.conversations.open(id, @start)
  live page = calls.keep_previous(@latest)

  fn toggle(entry: Entry, is_chosen: Bool) {
    @chosen.retain(it => it.number != entry.number)
    if is_chosen { @chosen.push(entry) }
  }

  <fieldset name="attached">
    <legend>"Attach messages ({@chosen.size} of {max_attached})"</legend>
    <small>
      "Attaching a message doesn't mark it as reviewed. Private ones can't be attached."
    </small>
    if @page.value is some(chat) {
      elsewhere = @chosen.filter(it => not chat.entries.any(entry => entry.number == it.number))
      <div class="picker" follow={@start else 0}>
        if chat.span.earlier is some(earlier) {
          <button type="button" class="link" on.click={@start = earlier}>"Earlier messages"</button>
        }
        if chat.entries.is_empty() { <p class="empty">"Nobody has written yet."</p> }
        for entry in (elsewhere + chat.entries).sorted_by(it => it.number) {
          is_chosen = @chosen.any(it => it.number == entry.number)
          <label>
            <input
              type="checkbox"
              name="attached"
              value="{entry.number}"
              checked={is_chosen}
              disabled={not is_chosen and @chosen.size >= max_attached}
              on.change={toggle(entry, checked)}
            />
            <span>
              <span class="byline">
                <b>
                  {if entry.voice is :office { "The fund" } else { entry.author }}
                </b>
                " · "
                <time>{locale.date_time(entry.sent_at)}</time>
              </span>
              <span class="text">{entry.text}</span>
            </span>
          </label>
        }
        if chat.span.later is some(later) {
          <button type="button" class="link" on.click={@start = later}>"Later messages"</button>
        }
      </div>
    }
  </fieldset>
}
