// Runs the real main on a simulated machine. The tests in commands/ do so through these helpers.
import server/scenarios { CommandResult, run_command, write_file }
import ./colours { Tincture }
import ./drawings { Drawing }
import ./listener
import ./shapes { Band }

pub const arms = "ooooo\nggggg\nggsgg\nooooo\nooooo\n"

// Runs a test's commands on a machine that has those files.
pub fn with_files(files: [(Str, [u8])], scene: fn()) {
  scenarios.run(main, autostart: false, files: files, scene)
}

// The same, on a machine that has a picture, and its stack in arms.coa.
pub fn with_arms(scene: fn()) {
  with_files([("arms.txt", arms), ("plain.txt", "v\n")], () => {
    expect run_command("compress arms.txt -o arms.coa") == CommandResult {}
    scene()
  })
}

pub fn failure(exit_code: u8, message: Str) -> CommandResult {
  CommandResult { exit_code, stderr: "herald: {message}\n" }
}

pub fn speech_of(stack: Stack, command: Str = "proclaim") -> Text {
  var speech = ""
  with_files([], () => {
    write_file("arms.coa", stack_file.encode(stack))
    proclaimed = run_command("{command} arms.coa")
    expect proclaimed.exit_code == 0 and proclaimed.stderr == ""
    speech = proclaimed.stdout
  })

  speech
}

pub fn expect_recited(drawing: Drawing) {
  compressing = if drawing.is_bespoke { "compress --bespoke" } else { "compress" }
  proclaiming = if drawing.is_brief { "proclaim --brief" } else { "proclaim" }
  with_files([("arms.txt", drawing.picture)], () => {
    expect run_command("{compressing} arms.txt -o arms.coa") == CommandResult {}
    expect run_command("{proclaiming} arms.coa") == CommandResult { stdout: drawing.speech }
    expect run_command("paint arms.coa") == CommandResult { stdout: drawing.picture }
  })
}

test "a saved stack is repainted and recited" with scenarios {
  with_arms(() => {
    expect run_command("paint arms.coa") == CommandResult { stdout: arms }
    speech = run_command("proclaim arms.coa").stdout
    expect speech.starts_with("Oyez!") and speech.ends_with("King!\n") and speech.lines().size == 5
    expect speech.lines()[1..4] == [
      "  Imprimis, a field Or, in token of wealth beyond counting.",
      "  Item, a most honourable fess Gules, two paces deep, one pace from the top.",
      "  Item, a goutte Sable, entirely deliberate, two paces from the dexter edge and two paces from the top.",
    ]
  })
}

test "a shield is made up from a seed" with scenarios {
  with_arms(() => {
    expect formats.parse(run_command("invent 7").stdout) == invent.shield(7).paint()
  })
}

test "a stack with more coats than pixels is accepted" with scenarios {
  fess = Layer { shape: :fess(Band { start: 0, thickness: 1 }), colour: Tincture.gules.colour }
  frame = Frame { width: 1, height: 2 }
  stack = Stack { frame, field: Tincture.gold.colour, layers: List.filled(5, fess), patches: [] }
  expect listener.stack_in(speech_of(stack)) == stack
  with_arms(() => {
    write_file("forged.coa", stack_file.encode(stack))
    expect run_command("paint forged.coa") == CommandResult { stdout: "g\no\n" }
  })
}
