// Shapes that are plainly there are named, and the stack is no longer than it looks.
import server/scenarios { CommandResult, read_file_bytes, run_command, write_file }
import ../colours { Tincture }
import ../drawings
import ../formats
import ../listener
import ../main { expect_recited, with_arms, with_files }
import ../pictures { Frame }
import ../shapes { Outline, Shape, Square }
import ../stacks { Layer, Stack }

// Compresses a picture of one shape Or on a field Azure, which has to be recited as that one item.
fn expect_recited_alone(shape: Shape, frame: Frame, item: Str) {
  layer = Layer { shape, colour: Tincture.gold.colour }
  shield = Stack { frame, field: Tincture.azure.colour, layers: [layer], patches: [] }
  with_files([], () => {
    write_file("arms.txt", formats.write(shield.paint(), :letters))
    expect run_command("compress arms.txt -o arms.coa") == CommandResult {}
    speech = run_command("proclaim arms.coa").stdout
    expect speech.lines()[0].ends_with("lawfully borne in two coats of paint!")
    expect speech.lines()[1..] == [
      "  Imprimis, a field Azure, in token of loyalty to whoever is winning.",
      "  Item, {item}.",
      "So it is blazoned, and let none bear the like on pain of ridicule. God save the King!",
    ]
  })
}

test "a lone roundel on a large shield is recited as one" with scenarios {
  expect_recited_alone(
    :roundel(Square { left: 1, top: 25, side: 66 }),
    Frame { width: 96, height: 108 },
    "a roundel Or, which the learned call a bezant, sixty-six paces broad, one pace from the dexter edge and twenty-five paces from the top",
  )
}

test "a lone roundel on a shield of 128 by 144 is recited as one" with scenarios {
  expect_recited_alone(
    :roundel(Square { left: 34, top: 30, side: 93 }),
    Frame { width: 128, height: 144 },
    "a roundel Or, which the learned call a bezant, ninety-three paces broad, thirty-four paces from the dexter edge and thirty paces from the top",
  )
}

test "a lone bordure on a large shield is recited as one" with scenarios {
  expect_recited_alone(
    :bordure(Outline { base: :heater, shoulder: 92 }, 19),
    Frame { width: 128, height: 144 },
    "an impregnable bordure Or, nineteen paces broad, within a heater shield whose shoulder stands ninety-two paces from the top",
  )
}

test "a lone roundel that runs off the foot is recited as one" with scenarios {
  expect_recited_alone(
    :roundel(Square { left: 6, top: 26, side: 20 }),
    Frame { width: 32, height: 36 },
    "a roundel Or, which the learned call a bezant, twenty paces broad, six paces from the dexter edge and twenty-six paces from the top",
  )
}

test "a lone lozenge on a large shield is recited as one" with scenarios {
  expect_recited_alone(
    :lozenge(Square { left: 10, top: 21, side: 118 }),
    Frame { width: 128, height: 144 },
    "a lozenge Or of great price, one hundred and eighteen paces broad, ten paces from the dexter edge and twenty-one paces from the top",
  )
}

test "half a roundel is named, and repainted" with scenarios {
  expect_recited(drawings.half_roundel)
}

test "a broad bordure is named" with scenarios { expect_recited(drawings.bordure) }

test "a small lozenge on a saltire is named" with scenarios { expect_recited(drawings.saltire) }

test "a drawn shield is recited in a few bespoke coats" with scenarios {
  expect_recited(each(drawings.austria, drawings.chequy, drawings.grey, drawings.aragon))
}

test "a speck in the bottom left corner is one goutte on the cloth" with scenarios {
  expect_recited(drawings.speck)
}

test "no goutte is recited on a cloth of its own colour" with scenarios {
  expect_recited(drawings.barry)
}

test "there are no bespoke coats unless they're asked for" with scenarios {
  with_files([("arms.txt", drawings.austria.picture)], () => {
    expect run_command("compress arms.txt -o arms.coa") == CommandResult {}
    stack = listener.stack_in(run_command("proclaim arms.coa").stdout)
    expect stack.depth() == 19 and not stack.layers.any(layer => layer.shape.is_bespoke())
  })
}

test "if bespoke coats save none, the file is the same" with scenarios {
  with_arms(() => {
    expect run_command("compress --bespoke arms.txt -o bespoke.coa") == CommandResult {}
    expect read_file_bytes("bespoke.coa") == read_file_bytes("arms.coa")
  })
}
