// Plays one short exercise in the built program, PROGRAM, on a terminal of its own.
import exec
import net
import settings
import tasks
import extra/tui

// Plays the program's output on `screen`, which is a terminal emulator, until that shows `text`.
fn wait_for(terminal: net.Conn, edit screen: tui.Pane, text: Str) {
  while not screen.frame(0).text().contains(text) {
    output = tasks.limit_waits(10s, () => terminal.next()) catch _ { none }
    _ = screen.push(output else panic("it didn't show {text}, but {screen.frame(0).text()}"))
  }
}

fn main() {
  program = settings.program("PROGRAM") else panic("PROGRAM isn't set")
  options = exec.Start {
    input: :terminal,
    output: :terminal,
    rows: 24,
    columns: 80,
    input_permit: exec.any_input(),
  }

  :started(child) = exec.start("{program} 1", options) else panic("it didn't start")
  terminal = Exec.stream(child, :input) else panic("it has no terminal")
  var screen = tui.Pane.new(80, 24, 0)
  wait_for(terminal, edit screen, "Press Enter to go on")
  terminal.add("\r".bytes)
  wait_for(terminal, edit screen, "cancel the grab")
  terminal.add("\n".bytes)
  wait_for(terminal, edit screen, "@G")
  terminal.add("jc".bytes)
  wait_for(terminal, edit screen, "Yes: that water ran past the gauge")
  terminal.add("flf7\r".bytes)
  wait_for(terminal, edit screen, "2 correctly enclosed, 1 wrongly enclosed, 210 missed.")
  terminal.add("m3g".bytes)
  wait_for(terminal, edit screen, "g/f/Space set down")
  terminal.add("\x1b".bytes)
  wait_for(terminal, edit screen, "Mend your loop")
  terminal.add("ghhg9\r".bytes)
  wait_for(
    terminal,
    edit screen,
    "3 correctly enclosed, 0 wrongly enclosed, 209 missed. Match: 1% (retry)",
  )
  terminal.add("ppp".bytes)
  wait_for(terminal, edit screen, "Hills 4294967294")
  terminal.add("N".bytes)
  wait_for(terminal, edit screen, "Hills 4294967295")
  terminal.add("Q".bytes)
  scores = """
    Hills 1: 2 correctly enclosed, 1 wrongly enclosed, 210 missed. Match: 0%
    Hills 1: 3 correctly enclosed, 0 wrongly enclosed, 209 missed. Match: 1% (retry)
    """
  wait_for(terminal, edit screen, scores)

  // Read to the end, since it can't end while the terminal's buffer is full.
  while tasks.limit_waits(10s, () => terminal.next()) is not none {}
  if not exec.wait_for_end(child) is :exited(0) { panic("it didn't end cleanly") }
}
