// These tests run the real main on a simulated machine.
import codec
import random
import server/scenarios {
  CommandResult, check_all_or_nothing, check_concurrent, read_file, read_file_bytes, run_command,
  write_file,
}
import ./colours { Colour, Tincture }
import ./drawings { Drawing }
import ./listener
import ./samples
import ./shape_codes { kinds }
import ./shapes { Band, Billet, Outline, Shape, Square }

const arms = "ooooo\nggggg\nggsgg\nooooo\nooooo\n"

// Runs a test's commands on a machine that has a picture, and its stack in arms.coa.
fn with_arms(scene: fn()) {
  scenarios.run(main, autostart: false, files: [("arms.txt", arms), ("plain.txt", "v\n")], () => {
    expect run_command("compress arms.txt -o arms.coa") == CommandResult {}
    scene()
  })
}

fn failure(exit_code: u8, message: Str) -> CommandResult {
  CommandResult { exit_code, stderr: "herald: {message}\n" }
}

test "a saved stack is repainted and recited" with scenarios {
  with_arms(() => {
    expect run_command("paint arms.coa") == CommandResult { stdout: arms }
    speech = run_command("proclaim arms.coa").stdout
    expect speech.starts_with("Oyez!") and speech.ends_with("King!\n") and speech.lines().size == 5
    expect speech.lines()[1..4] == [
      "  Imprimis, a field Or, in token of wealth beyond counting.",
      "  Item, a most honourable fess Gules, two paces deep, one pace from the top.",
      "  Item, a goutte Sable, entirely deliberate, two paces from the dexter edge and two paces from the top.",
    ]
  })
}

fn speech_of(stack: Stack, command: Str = "proclaim") -> Text {
  var speech = ""
  scenarios.run(main, autostart: false, () => {
    write_file("arms.coa", stack_file.encode(stack))
    proclaimed = run_command("{command} arms.coa")
    expect proclaimed.exit_code == 0 and proclaimed.stderr == ""
    speech = proclaimed.stdout
  })

  speech
}

test "the coats are named in painting order" with scenarios {
  stack = Stack {
    frame: Frame { width: 32, height: 36 },
    field: Tincture.azure.colour,
    layers: [
      Layer { shape: :fess(Band { start: 12, thickness: 8 }), colour: Tincture.gold.colour },
      Layer { shape: :roundel(Square { left: 21, top: 1, side: 6 }), colour: 0xff_0000 },
    ],
    patches: [Patch { at: 64, colour: Tincture.sable.colour }],
  }

  expect speech_of(stack) == """
    Oyez! Oyez! Oyez! Behold these arms, thirty-two paces broad and thirty-six paces tall, lawfully borne in four coats of paint!
      Imprimis, a field Azure, in token of loyalty to whoever is winning.
      Item, a most honourable fess Or, eight paces deep, twelve paces from the top.
      Item, a roundel Gules of the dye #ff0000, which the learned call a torteau, six paces broad, twenty-one paces from the dexter edge and one pace from the top.
      Item, a goutte Sable, entirely deliberate, hard by the dexter edge and two paces from the top.
    So it is blazoned, and let none bear the like on pain of ridicule. God save the King!

    """
}

// Compresses a picture of one shape Or on a field Azure, which has to be recited as that one item.
fn expect_recited_alone(shape: Shape, frame: Frame, item: Str) {
  layer = Layer { shape, colour: Tincture.gold.colour }
  shield = Stack { frame, field: Tincture.azure.colour, layers: [layer], patches: [] }
  scenarios.run(main, autostart: false, () => {
    write_file("arms.txt", formats.write(shield.paint(), :letters))
    expect run_command("compress arms.txt -o arms.coa") == CommandResult {}
    speech = run_command("proclaim arms.coa").stdout
    expect speech.lines()[0].ends_with("lawfully borne in two coats of paint!")
    expect speech.lines()[1..] == [
      "  Imprimis, a field Azure, in token of loyalty to whoever is winning.",
      "  Item, {item}.",
      "So it is blazoned, and let none bear the like on pain of ridicule. God save the King!",
    ]
  })
}

test "a lone roundel on a large shield is recited as one" with scenarios {
  expect_recited_alone(
    :roundel(Square { left: 1, top: 25, side: 66 }),
    Frame { width: 96, height: 108 },
    "a roundel Or, which the learned call a bezant, sixty-six paces broad, one pace from the dexter edge and twenty-five paces from the top",
  )
}

test "so is a larger roundel" with scenarios {
  expect_recited_alone(
    :roundel(Square { left: 34, top: 30, side: 93 }),
    Frame { width: 128, height: 144 },
    "a roundel Or, which the learned call a bezant, ninety-three paces broad, thirty-four paces from the dexter edge and thirty paces from the top",
  )
}

test "so is a bordure" with scenarios {
  expect_recited_alone(
    :bordure(Outline { base: :heater, shoulder: 92 }, 19),
    Frame { width: 128, height: 144 },
    "an impregnable bordure Or, nineteen paces broad, within a heater shield whose shoulder stands ninety-two paces from the top",
  )
}

test "so is a roundel that runs off the foot" with scenarios {
  expect_recited_alone(
    :roundel(Square { left: 6, top: 26, side: 20 }),
    Frame { width: 32, height: 36 },
    "a roundel Or, which the learned call a bezant, twenty paces broad, six paces from the dexter edge and twenty-six paces from the top",
  )
}

test "so is a lozenge" with scenarios {
  expect_recited_alone(
    :lozenge(Square { left: 10, top: 21, side: 118 }),
    Frame { width: 128, height: 144 },
    "a lozenge Or of great price, one hundred and eighteen paces broad, ten paces from the dexter edge and twenty-one paces from the top",
  )
}

fn expect_recited(drawing: Drawing) {
  compressing = if drawing.is_bespoke { "compress --bespoke" } else { "compress" }
  proclaiming = if drawing.is_brief { "proclaim --brief" } else { "proclaim" }
  scenarios.run(main, autostart: false, files: [("arms.txt", drawing.picture)], () => {
    expect run_command("{compressing} arms.txt -o arms.coa") == CommandResult {}
    expect run_command("{proclaiming} arms.coa") == CommandResult { stdout: drawing.speech }
    expect run_command("paint arms.coa") == CommandResult { stdout: drawing.picture }
  })
}

test "a drawn shield is recited in a few bespoke coats" with scenarios {
  expect_recited(each(drawings.austria, drawings.chequy, drawings.grey, drawings.aragon))
}

test "a small lozenge on a saltire is named" with scenarios { expect_recited(drawings.saltire) }

test "a speck in the bottom left corner is one goutte on the cloth" with scenarios {
  expect_recited(drawings.speck)
}

test "a broad bordure is named" with scenarios { expect_recited(drawings.bordure) }

test "no goutte is recited on a cloth of its own colour" with scenarios {
  expect_recited(drawings.barry)
}

test "there are no bespoke coats unless they're asked for" with scenarios {
  scenarios.run(main, autostart: false, files: [("arms.txt", drawings.austria.picture)], () => {
    expect run_command("compress arms.txt -o arms.coa") == CommandResult {}
    stack = listener.stack_in(run_command("proclaim arms.coa").stdout)
    expect stack.depth() == 19 and not stack.layers.any(layer => layer.shape.is_bespoke())
  })
}

test "if bespoke coats save none, the file is the same" with scenarios {
  with_arms(() => {
    expect run_command("compress --bespoke arms.txt -o bespoke.coa") == CommandResult {}
    expect read_file_bytes("bespoke.coa") == read_file_bytes("arms.coa")
  })
}

fn any_colour(edit rng: random.Rng) -> Colour {
  if rng.chance(0.5) { u32(rng.below(1 << 24)) } else { Tincture.all[rng.below(12)].colour }
}

test "a listener can repaint a long stack from its proclamation" (frame: Frame, seed: u32)
    with scenarios {
  var rng = random.new(seed), layers = List<Layer>(), patches = List<Patch>()
  for i in 0..2 * kinds.size {
    shape = samples.any_code(edit rng, kinds[i % kinds.size], frame).shape()
    layers.push(Layer { shape, colour: any_colour(edit rng) })
  }

  for shape in samples.bespoke_shapes(edit rng, frame) {
    layers.push(Layer { shape, colour: any_colour(edit rng) })
  }

  rng.shuffle(edit layers)
  for at in 0..frame.area() by frame.area() / 100 + 1 {
    patches.push(Patch { at: u16(at), colour: any_colour(edit rng) })
  }

  stack = Stack { frame, field: any_colour(edit rng), layers, patches }
  heard = listener.stack_in(speech_of(stack))
  expect heard == listener.audible(stack)
  expect heard.paint() == stack.paint()
}

test "like charges are counted in one line" with scenarios {
  expect_recited(each(drawings.courtenay, drawings.billets, drawings.lozenges))
}

test "they aren't counted unless that's asked for" with scenarios {
  scenarios.run(main, autostart: false, files: [("arms.txt", drawings.courtenay.picture)], () => {
    expect run_command("compress arms.txt -o arms.coa") == CommandResult {}
    expect run_command("proclaim arms.coa").stdout == """
      Oyez! Oyez! Oyez! Behold these arms, thirty-two paces broad and thirty-six paces tall, lawfully borne in five coats of paint!
        Imprimis, a field Or, in token of wealth beyond counting.
        Item, a cloth of honour Parchment, draped about a heater shield whose shoulder stands eighteen paces from the top.
        Item, a roundel Gules, which the learned call a torteau, eight paces broad, four paces from the dexter edge and four paces from the top.
        Item, a roundel Gules, which the learned call a torteau, eight paces broad, twenty paces from the dexter edge and four paces from the top.
        Item, a roundel Gules, which the learned call a torteau, eight paces broad, twelve paces from the dexter edge and nineteen paces from the top.
      So it is blazoned, and let none bear the like on pain of ridicule. God save the King!

      """
  })
}

test "dyes and distances of none are worded as ever, and gouttes aren't gathered" with scenarios {
  billet = Billet { left: 0, top: 3, breadth: 1, depth: 2 }
  stack = Stack {
    frame: Frame { width: 9, height: 9 },
    field: Tincture.azure.colour,
    layers: [billet, Billet { ..billet, left: 1, top: 0 }].map(placed => Layer {
      shape: :billet(placed),
      colour: 0xff_0000,
    }),
    patches: [7, 8].map(at => Patch { at: u16(at), colour: Tincture.sable.colour }),
  }

  expect speech_of(stack, "proclaim --brief").lines()[2..5] == [
    "  Item, two billets Gules of the dye #ff0000, each one pace broad and two paces deep: the first hard by the dexter edge and three paces from the top; the next one pace from the dexter edge and hard by the top.",
    "  Item, a goutte Sable, entirely deliberate, seven paces from the dexter edge and hard by the top.",
    "  Item, a goutte Sable, entirely deliberate, eight paces from the dexter edge and hard by the top.",
  ]
}

// If the roundels were gathered, the second would seem to lie under the fess.
test "no charge is gathered out of painting order" with scenarios {
  under = Layer { shape: :roundel(Square { left: 1, top: 1, side: 6 }), colour: 1 }
  fess = Layer { shape: :fess(Band { start: 3, thickness: 2 }), colour: 2 }
  over = Layer { ..under, shape: :roundel(Square { left: 9, top: 1, side: 6 }) }
  frame = Frame { width: 16, height: 8 }
  stack = Stack { frame, field: 0, layers: [under, fess, over], patches: [] }
  expect speech_of(stack, "proclaim --brief") == speech_of(stack)
}

test "a listener can repaint a stack from its brief proclamation" (frame: Frame, seed: u32)
    with scenarios {
  var rng = random.new(seed), layers = List<Layer>(), line_count = 0
  var previous: (Int, Colour, Int)? = none
  dyes = [any_colour(edit rng), Tincture.gules.colour, Tincture.gules.colour + 1]
  for _ in 0..rng.below(40) {
    // There are few choices, so that many neighbours are alike or nearly so.
    (kind, colour, breadth) = (rng.below(5), dyes[rng.below(dyes.size)], rng.below(2))
    for _ in 0..[1, 1, 2, 25][rng.below(4)] {
      square = Square { left: rng.below(frame.width), top: rng.below(frame.height), side: breadth }
      shape: Shape = match kind {
        0 => :cross(square)
        1 => :roundel(square)
        2 => :lozenge(square)
        else => :billet(Billet { left: square.left, top: square.top, breadth, depth: kind })
      }

      layers.push(Layer { shape, colour })
      if kind == 0 or previous != (kind, colour, breadth) { line_count += 1 }
      previous = (kind, colour, breadth)
    }
  }

  stack = Stack { frame, field: dyes[0], layers, patches: [Patch { at: 0, colour: dyes[1] }] }
  (brief, full) = (speech_of(stack, "proclaim --brief"), speech_of(stack))
  expect listener.stack_in_brief(brief) == stack
  expect brief.lines().size == line_count + 4
  expect brief.lines().all(line => line.contains(": the first ") or full.lines().has(line))
}

test "a brief proclamation fails as a full one does" with scenarios {
  with_arms(() => {
    write_file("torn.coa", "CoA1 torn in the post")
    expect run_command("proclaim --brief torn.coa")
      == failure(1, "the file is damaged: its checksum is wrong")
    expect run_command("proclaim --brief -", input: arms) == failure(1, "this isn't a saved stack")
    expect run_command("proclaim --brief x") == failure(2, "\"x\": no such file or folder")
  })
}

test "no other command takes --brief" with scenarios {
  command = each("compress arms.txt -o new", "paint arms.coa -o new", "invent 7", "tourney 1")
  with_arms(() => {
    refusal = run_command("{command} --brief")
    expect refusal.exit_code == 2 and refusal.stdout == "" and refusal.stderr.contains("--brief")
    expect read_file_bytes("new") is none
  })
}

test "a PPM keeps its own colours, which letters can't show" with scenarios {
  with_arms(() => {
    picture = "P6\n2 1\n255\nabcxyz"
    expect run_command("compress - -o own.coa", input: picture) == CommandResult {}
    expect run_command("paint own.coa --as ppm") == CommandResult { stdout: picture }
    expect run_command("paint own.coa -o own.ppm") == CommandResult {}
    expect read_file("own.ppm") == picture
    expect run_command("paint own.coa --as letters")
      == failure(1, "this picture has colours that no letter stands for, so use --as ppm")
  })
}

test "a .png file isn't given letters" with scenarios {
  with_arms(() => {
    expect run_command("paint arms.coa -o arms.png")
      == failure(2, "pictures are written as PPM or letters, so use a name such as arms.ppm")
    expect read_file_bytes("arms.png") is none
  })
}

test "nor is any name that promises another format, so the old file stays" with scenarios {
  command = each("paint arms.coa", "paint plain.txt", "invent 7")
  extension = each("png", "jpg", "jpeg", "gif", "PNG", "JPG", "JPEG", "GIF", "Jpeg")
  with_arms(() => {
    write_file("My.Arms.{extension}", "old")
    expect run_command("{command} -o My.Arms.{extension}")
      == failure(2, "pictures are written as PPM or letters, so use a name such as My.Arms.ppm")
    expect read_file("My.Arms.{extension}") == "old"
  })
}

test "with --as, any name gets the format that was asked for" with scenarios {
  command = each("paint arms.coa", "invent 7")
  format = each("letters", "ppm", "ansi")
  with_arms(() => {
    expect run_command("{command} --as {format} -o arms.png") == CommandResult {}
    expect run_command("{command} --as {format} -o other") == CommandResult {}
    expect read_file_bytes("arms.png") is some(file) and read_file_bytes("other") == file
  })
}

test "other names still get letters" with scenarios {
  name = each("png", "armsgif", "arms.png.txt", "arms.pngs")
  with_arms(() => {
    expect run_command("paint arms.coa -o {name}") == CommandResult {}
    expect read_file(name) == arms
  })
}

// One red pixel.
const png_hex: Text = "89504e470d0a1a0a0000000d4948445200000001000000010802000000907753de"
  + "0000000c49444154789c63f8cfc0000003010100c9fe92ef0000000049454e44ae426082"

test "a PNG is refused as one" with scenarios {
  with_arms(() => {
    write_file("arms.png", codec.from_hex(png_hex) else panic("it's hex"))
    expect run_command(each("compress", "compress --bespoke") + " arms.png -o new")
      == failure(1, "this is a PNG, and pictures must be PPM or letters")
    expect read_file_bytes("new") is none
  })
}

test "so is any other, whatever it holds and whatever it's called" (body: List<u8>) with scenarios {
  line_ends = "\n".repeat(each(0, 300))  // This many would be too many rows of letters.
  scenarios.run(main, autostart: false, () => {
    write_file("arms.txt", concat([[0x89], "PNG\r\n\u{1a}\n", body, line_ends, "IEND"]))
    expect run_command("compress arms.txt -o new")
      == failure(1, "this is a PNG, and pictures must be PPM or letters")
  })
}

test "a shield is made up from a seed" with scenarios {
  with_arms(() => {
    expect formats.parse(run_command("invent 7").stdout) == invent.shield(7).paint()
  })
}

test "a stack with more coats than pixels is accepted" with scenarios {
  fess = Layer { shape: :fess(Band { start: 0, thickness: 1 }), colour: Tincture.gules.colour }
  frame = Frame { width: 1, height: 2 }
  stack = Stack { frame, field: Tincture.gold.colour, layers: List.filled(5, fess), patches: [] }
  expect listener.stack_in(speech_of(stack)) == stack
  with_arms(() => {
    write_file("forged.coa", stack_file.encode(stack))
    expect run_command("paint forged.coa") == CommandResult { stdout: "g\no\n" }
  })
}

test "a damaged stack is refused, and nothing is written" with scenarios {
  with_arms(() => {
    var file = read_file_bytes("arms.coa") else panic("it was just saved")
    file[6] ^= 1
    write_file("arms.coa", file)
    refusal = failure(1, "the file is damaged: its checksum is wrong")
    expect run_command("proclaim arms.coa") == refusal
    expect run_command("proclaim --brief arms.coa") == refusal
    expect run_command("paint arms.coa -o arms.txt") == refusal
    expect read_file("arms.txt") == arms
  })
}

test "so is a damaged stack with bespoke coats" with scenarios {
  scenarios.run(main, autostart: false, files: [("arms.txt", drawings.aragon.picture)], () => {
    expect run_command("compress --bespoke arms.txt -o arms.coa") == CommandResult {}
    file = read_file_bytes("arms.coa") else panic("it was just saved")
    refusal = failure(1, "the file is damaged: its checksum is wrong")
    for at in 4..file.size {
      var changed = copy file
      changed[at] ^= 16
      for damaged in [changed[..], file[..at]] {
        write_file("damaged.coa", damaged)
        expect run_command("paint damaged.coa") == refusal
        expect run_command("proclaim damaged.coa") == refusal
        expect run_command("proclaim --brief damaged.coa") == refusal
      }
    }
  })
}

test "the output never replaces the input" with scenarios {
  with_arms(() => {
    refusal = failure(2, "the output would replace the input")
    expect run_command("compress arms.txt -o ./arms.txt") == refusal
    expect run_command("paint arms.coa -o arms.coa") == refusal
    expect read_file("arms.txt") == arms
  })
}

test "each other failure has its message and its exit code" with scenarios {
  with_arms(() => {
    expect run_command("paint arms.txt") == failure(1, "this isn't a saved stack")
    expect run_command("compress - -o x", input: "oo\no")
      == failure(1, "line 2 isn't the same length as line 1")
    expect run_command("compress - -o x", input: "P6 300 1 255 ")
      == failure(1, "a picture has to be from 1 to 256 pixels on each side")
    expect run_command("paint x") == failure(2, "\"x\": no such file or folder")
    expect run_command("paint arms.coa -o no/x") == failure(3, "\"no/x\": no such file or folder")
  })
}

const four_mib = 4_194_304

// Spaces at the end of a picture are ignored, so this is a good one at any size.
fn padded_arms(size: Size) -> Text { arms + " ".repeat(size - arms.size) }

test "an input of over 4 MiB is refused, and nothing is written" with scenarios {
  with_arms(() => {
    write_file("long", padded_arms(four_mib + 1))
    expect run_command("compress long -o plain.txt")
      == failure(1, "the input is over 4 MiB, and a picture is at most 256 pixels a side")
    expect run_command("paint long -o plain.txt") == failure(1, "the input is over 4 MiB")
    expect run_command("proclaim long") == failure(1, "the input is over 4 MiB")
    expect read_file("plain.txt") == "v\n"
  })
}

test "an input of just 4 MiB is read" with scenarios {
  with_arms(() => {
    write_file("long", padded_arms(four_mib))
    expect run_command("compress long -o long.coa") == CommandResult {}
    expect run_command("paint long.coa") == CommandResult { stdout: arms }
    expect run_command("paint long") == failure(1, "this isn't a saved stack")
  })
}

test "whatever fails, a saved stack is the old one or the new one" with scenarios {
  with_arms(() => check_all_or_nothing("compress plain.txt -o arms.coa", reads: ["paint arms.coa"]))
}

test "a stack can be read while it's being replaced" with scenarios {
  with_arms(() => check_concurrent("compress plain.txt -o arms.coa", "paint arms.coa"))
}
