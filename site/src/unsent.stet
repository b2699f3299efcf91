// The warning that a report may not have reached the server. It outlasts its form, and a reload.
import json { Json }
import locale
import storage

// Each is a part's `full_label`, which includes its kitchen.
data Unsent { labels: List<Text> = [] }

Unsent is Json

live unsent = storage.slot("unsent-reports", Unsent {}, area: :unsent)

pub fn warn_of(full_label: Str) {
  @unsent.change(it => {
    if not it.labels.has(full_label) { it.labels.push(full_label) }
  })
}

pub fn stop_warning_of(full_label: Str) {
  if @unsent.value.labels.has(full_label) {
    @unsent.change(it => it.labels.retain(other => other != full_label))
  }
}

pub view UnsentWarning() {
  live labels = @unsent.value.labels

  if not @labels.is_empty() {
    <div class="message unsent screen-only" role="alert">
      <p>
        "{locale.list(@labels)} may not have been reported, as the server couldn't be reached. Send {if @labels.size == 1 { "it" } else { "them" }} again."
      </p>
      <button class="small" aria-label="Dismiss this warning" on.click={@unsent.set(Unsent {})}>
        "Dismiss"
      </button>
    </div>
  }
}
