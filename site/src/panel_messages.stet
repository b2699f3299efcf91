// The foot of a part's panel, which says why a report wasn't saved.
import notices { Notice, Notices }
import ./unsent { UnsentWarning }

// This doesn't scroll with the rest of the panel. It takes in the notices that would otherwise
// float over it, so that one message can't hide another.
pub view PanelMessages() {
  <div class="messages">
    <Notices show={Message}/>
    <UnsentWarning/>
    <Notices status show={Message}/>
  </div>
}

view Message(notice: Notice) {
  <div class="message" class.minor={notice.is_status}>
    <p>{reason_in(notice)}</p>
    <notices.Buttons notice={notice}/>
  </div>
}

// A notice that's away from its field starts with the field's label, which these don't need.
fn reason_in(notice: Notice) -> Text {
  if notice.field == "cause" { return "Choose what happened." }
  notice.text.strip_prefix("{notice.label}: ") else notice.text
}
