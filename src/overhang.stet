// A change that runs on into the next name. Brothers' names begin alike, so adding 文荣、 before
// 文华 has the core 荣、文: comparing the texts takes the first 文 for 文华's. That last 文 is the
// overhang. Moved back by that much, the change is 文荣、 again, and falls between two whole names.
import ./adoption { Site }
import ./clauses
import ./correction { Request }
import ./settlement { Stretch }
import ./wording { Span }

// It's empty if the change doesn't run on, and then nothing moves.
pub type Overhang { text: Text }

// What follows the last mark in the changed wording. The change can be moved back only if each of
// the texts that lead up to it ends in the same way.
fn Overhang.new(changed: Str, leading: [Str]) -> Overhang {
  tail = clauses.last(changed)
  runs_on = tail != changed and leading.all(each => each.ends_with(tail))
  Overhang { text: if runs_on { tail } else { "" } }
}

// Only an addition or a deletion runs on, and by no more than it quotes before it.
pub fn of(site: Site) -> Overhang {
  if not site.from.is_empty() and not site.to.is_empty() { return Overhang { text: "" } }
  Overhang(site.from + site.to, [site.before.last_bytes(site.lead)])
}

pub fn Overhang.size(self) -> Size { @text.size }

// The same change, made where the name begins.
pub fn Overhang.moved_back(self, site: Site) -> Site {
  Site {
    before: site.before[..site.before.size - @size()],
    from: (@text + site.from)[..site.from.size],
    to: (@text + site.to)[..site.to.size],
    after: @text + site.after,
    lead: site.lead - @size(),
    trail: site.trail + @size(),
  }
}

// Takes the place that a change has in a text once it's moved back, and lets that run on again. It
// stays back if the text has another name there, as it does when the one that's printed is wrong.
pub fn Overhang.moved_on(self, span: Span, text: Str) -> Span {
  runs_on = text[span.start..].starts_with(@text) and text[span.end..].starts_with(@text)
  if runs_on { span.shifted(@size()) } else { span }
}

// A request's new core, as it has to read after this text. It's moved back if its place stayed so.
pub fn new_core_after(before: Str, request: Request) -> Text {
  site = Site.quoted(request)
  overhang = of(site)
  if before.ends_with(overhang.text) { site.to } else { overhang.moved_back(site).to }
}

// A place in an agreed text and a proof, moved back in both if what's printed there runs on.
pub fn place_moved_back(place: Stretch, agreed: Str, printed: Str) -> Stretch {
  size = Overhang(place.printed.of(printed), [
    agreed[..place.agreed.start],
    agreed[..place.agreed.end],
    printed[..place.printed.start],
  ]).size()
  Stretch { agreed: place.agreed.shifted(-size), printed: place.printed.shifted(-size) }
}
