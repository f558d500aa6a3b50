// The columns cut each entry to one line, so a printout gives its words again below them.
import ../desk
import ../rules/statement { Line }

// Part 3 has the exceptions' words.
fn is_listed(line: Line) -> Bool {
  not line.standing.is_exception and (line.entry.plant != "" or line.entry.remark != "")
}

pub view InFull() {
  live lines = desk.statement.lines.filter(is_listed).sorted_by(line => Int(line.entry.side))

  if @lines.is_empty() { return }
  <div class="in-full print-only">
    <h3 class="caption">"Names and remarks of matched and proposed entries"</h3>
    <ul class="typed">
      for line in @lines key line.reference() {
        <li>
          <b>"{line.reference()} "</b>
          <p><span>{line.entry.plant}</span>" "<i>{line.entry.remark}</i></p>
        </li>
      }
    </ul>
  </div>
}
