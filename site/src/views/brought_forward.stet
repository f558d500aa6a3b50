// The label on an operation that the month before has carried into this one.
import ../desk
import ../rules/entry { Entry }

pub view BroughtForward(entry: Entry) {
  if desk.brought_forward.has(entry) { <span class="brought">"Brought forward"</span> }
}
