// What scenes look for and do in a tab.
import test_tabs { BrowserTab, css }
import ../../share/parts { PartId }
import ./accounts { email_of }

// Where the part's panel is open.
pub fn address_of(id: PartId) -> Text { "/cabinets/{id.cabinet_id}?part={id.number}" }

// The corrections that a part's panel lists.
pub const history = css(".corrections li")

// The reason under a field that was refused.
pub const field_error = css("label:has([aria-invalid]) + .field-error")

// Each front that's under "Check before spraying", with its two sizes and sheets.
pub fn to_check(tab: BrowserTab) -> List<Text> { tab.texts(css(".to-check .changed-front")) }

// Whether these words are shown once, inside the window, with nothing over them or cutting them
// off.
pub fn is_in_sight(tab: BrowserTab, words: Str, width: Int, height: Int) -> Bool {
  target = css("body :not(:has(*))", showing: words)
  if tab.texts(target).size != 1 { return false }
  box = tab.bounding_box(target)
  if min(box.x, box.y) < 0.0 or box.x + box.width > F64(width) or box.y + box.height > F64(height) {
    return false
  }

  for x in [2.0, box.width - 2.0] {
    for y in [2.0, box.height / 2.0, box.height - 2.0] {
      tab.point_at(target, x, y)
      is_on_top = tab.count(css(":not(:has(*)):hover", showing: words)) == 1
      if not is_on_top or tab.bounding_box(target) != box { return false }
    }
  }

  true
}

pub fn sign_in_by_form(tab: BrowserTab, name: Str, password: Str) {
  tab.type("Email", email_of(name))
  tab.type("Password", password)
  tab.click("Sign in")
}

pub fn begin_correcting(tab: BrowserTab, typed: [(Str, Str)]) {
  tab.click("Correct size or sheet")
  for (field, text) in typed { tab.type(field, text) }
}

// Types each wrong size in turn into a form that's otherwise right.
pub fn check_wrong_sizes(tab: BrowserTab, verb: Str) {
  wrong = [
    ("Length", "9"), ("Length", "3001"), ("Width", "9"), ("Width", "3001"), ("Thickness", "2"),
    ("Thickness", "61"), ("Thickness", "18.5"),
  ]
  for (field, text) in wrong {
    tab.type(field, text)
    tab.click(verb)
    expect tab.count(field_error) == 1 and tab.is_focused(field)
    tab.type(field, "20")
  }
}
