// The formats that pictures are read and written in, and what a file's name has to do with them.
import codec
import server/scenarios { CommandResult, read_file, read_file_bytes, run_command, write_file }
import ../main { arms, failure, with_arms, with_files }

test "a PPM keeps its own colours, which letters can't show" with scenarios {
  with_arms(() => {
    picture = "P6\n2 1\n255\nabcxyz"
    expect run_command("compress - -o own.coa", input: picture) == CommandResult {}
    expect run_command("paint own.coa --as ppm") == CommandResult { stdout: picture }
    expect run_command("paint own.coa -o own.ppm") == CommandResult {}
    expect read_file("own.ppm") == picture
    expect run_command("paint own.coa --as letters")
      == failure(1, "this picture has colours that no letter stands for, so use --as ppm")
  })
}

test "a plain PPM with a comment is read from standard input, and keeps its dye" with scenarios {
  picture = "P3\n# by hand\n3 2\n255\n255 0 0  255 0 0  255 0 0\n255 0 0  255 0 0  255 255 255\n"
  with_files([], () => {
    expect run_command("compress - -o dyed.coa", input: picture) == CommandResult {}
    expect run_command("proclaim dyed.coa").stdout == """
      Oyez! Oyez! Oyez! Behold these arms, three paces broad and two paces tall, lawfully borne in two coats of paint!
        Imprimis, a field Gules of the dye #ff0000, in token of valour, and a short temper.
        Item, a goutte Argent, entirely deliberate, two paces from the dexter edge and one pace from the top.
      So it is blazoned, and let none bear the like on pain of ridicule. God save the King!

      """
    expect run_command("paint dyed.coa --as letters")
      == failure(1, "this picture has colours that no letter stands for, so use --as ppm")
  })
}

test "a .png file isn't given letters" with scenarios {
  with_arms(() => {
    expect run_command("paint arms.coa -o arms.png")
      == failure(2, "pictures are written as PPM or letters, so use a name such as arms.ppm")
    expect read_file_bytes("arms.png") is none
  })
}

test "any name that promises another format is refused, and the old file stays" with scenarios {
  command = each("paint arms.coa", "paint plain.txt", "invent 7")
  extension = each("png", "jpg", "jpeg", "gif", "PNG", "JPG", "JPEG", "GIF", "Jpeg")
  with_arms(() => {
    write_file("My.Arms.{extension}", "old")
    expect run_command("{command} -o My.Arms.{extension}")
      == failure(2, "pictures are written as PPM or letters, so use a name such as My.Arms.ppm")
    expect read_file("My.Arms.{extension}") == "old"
  })
}

test "with --as, any name gets the format that was asked for" with scenarios {
  command = each("paint arms.coa", "invent 7")
  format = each("letters", "ppm", "ansi")
  with_arms(() => {
    expect run_command("{command} --as {format} -o arms.png") == CommandResult {}
    expect run_command("{command} --as {format} -o other") == CommandResult {}
    expect read_file_bytes("arms.png") is some(file) and read_file_bytes("other") == file
  })
}

test "a name that promises no format gets letters" with scenarios {
  name = each("png", "armsgif", "arms.png.txt", "arms.pngs")
  with_arms(() => {
    expect run_command("paint arms.coa -o {name}") == CommandResult {}
    expect read_file(name) == arms
  })
}

// One red pixel.
const png_hex: Text = "89504e470d0a1a0a0000000d4948445200000001000000010802000000907753de"
  + "0000000c49444154789c63f8cfc0000003010100c9fe92ef0000000049454e44ae426082"

test "a PNG is refused as one" with scenarios {
  with_arms(() => {
    write_file("arms.png", codec.from_hex(png_hex) else panic("it's hex"))
    expect run_command(each("compress", "compress --bespoke") + " arms.png -o new")
      == failure(1, "this is a PNG, and pictures must be PPM or letters")
    expect read_file_bytes("new") is none
  })
}

test "any PNG is refused, whatever it holds and whatever it's called" (body: List<u8>)
    with scenarios {
  line_ends = "\n".repeat(each(0, 300))  // This many would be too many rows of letters.
  with_files([], () => {
    write_file("arms.txt", concat([[0x89], "PNG\r\n\u{1a}\n", body, line_ends, "IEND"]))
    expect run_command("compress arms.txt -o new")
      == failure(1, "this is a PNG, and pictures must be PPM or letters")
  })
}
