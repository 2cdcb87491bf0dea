// Shields with like charges, and what the herald says of them with `--brief`.
import ./drawings { Drawing }

pub const courtenay = Drawing {
  picture: """
    oooooooooooooooooooooooooooooooo
    oooooooooooooooooooooooooooooooo
    oooooooooooooooooooooooooooooooo
    oooooooooooooooooooooooooooooooo
    ooooooggggooooooooooooggggoooooo
    oooooggggggooooooooooggggggooooo
    ooooggggggggooooooooggggggggoooo
    ooooggggggggooooooooggggggggoooo
    ooooggggggggooooooooggggggggoooo
    ooooggggggggooooooooggggggggoooo
    oooooggggggooooooooooggggggooooo
    ooooooggggooooooooooooggggoooooo
    oooooooooooooooooooooooooooooooo
    oooooooooooooooooooooooooooooooo
    oooooooooooooooooooooooooooooooo
    oooooooooooooooooooooooooooooooo
    oooooooooooooooooooooooooooooooo
    oooooooooooooooooooooooooooooooo
    oooooooooooooooooooooooooooooooo
    ooooooooooooooggggoooooooooooooo
    oooooooooooooggggggooooooooooooo
    .oooooooooooggggggggooooooooooo.
    .oooooooooooggggggggooooooooooo.
    .oooooooooooggggggggooooooooooo.
    ..ooooooooooggggggggoooooooooo..
    ...ooooooooooggggggoooooooooo...
    ....ooooooooooggggoooooooooo....
    ....oooooooooooooooooooooooo....
    .....oooooooooooooooooooooo.....
    .......oooooooooooooooooo.......
    ........oooooooooooooooo........
    .........oooooooooooooo.........
    ..........oooooooooooo..........
    ............oooooooo............
    .............oooooo.............
    ...............oo...............

    """,
  speech: """
    Oyez! Oyez! Oyez! Behold these arms, thirty-two paces broad and thirty-six paces tall, lawfully borne in five coats of paint!
      Imprimis, a field Or, in token of wealth beyond counting.
      Item, a cloth of honour Parchment, draped about a heater shield whose shoulder stands eighteen paces from the top.
      Item, three roundels Gules, each eight paces broad: the first four paces from the dexter edge and four paces from the top; the next twenty paces from the dexter edge and four paces from the top; the next twelve paces from the dexter edge and nineteen paces from the top.
    So it is blazoned, and let none bear the like on pain of ridicule. God save the King!

    """,
}

pub const billets = Drawing {
  picture: """
    bbbbbbbbbbbbbbbbbbbbbbbb
    bbbbbbbbbbbbbbbbbbbbbbbb
    bbbboooobbbbbbbboooobbbb
    bbbboooobbbbbbbboooobbbb
    bbbboooobbbbbbbboooobbbb
    bbbboooobbbbbbbboooobbbb
    bbbboooobbbbbbbboooobbbb
    bbbboooobbbbbbbboooobbbb
    bbbbbbbbbbbbbbbbbbbbbbbb
    bbbbbbbbbbbbbbbbbbbbbbbb
    aaaaaaaaaaaaaaaaaaaaaaaa
    aaaaaaaaaaaaaaaaaaaaaaaa
    aaaaaaaaaaaaaaaaaaaaaaaa
    aaaaaaaaaaaaaaaaaaaaaaaa
    bbbbbbbbbbbbbbbbbbbbbbbb
    bbbbbbbbbbbbbbbbbbbbbbbb
    .bbbbbbbbboooobbbbbbbbb.
    .bbbbbbbbboooobbbbbbbbb.
    .bbbbbbbbboooobbbbbbbbb.
    ..bbbbbbbboooobbbbbbbb..
    ..bbbbbbbboooobbbbbbbb..
    ...bbbbbbboooobbbbbbb...
    ....bbbbbbbbbbbbbbbb....
    .....bbbbbbbbbbbbbb.....
    ......bbbbbbbbbbbb......
    ........bbbbbbbb........
    ..........bbbb..........

    """,
  speech: """
    Oyez! Oyez! Oyez! Behold these arms, twenty-four paces broad and twenty-seven paces tall, lawfully borne in six coats of paint!
      Imprimis, a field Azure, in token of loyalty to whoever is winning.
      Item, a trusty bar Argent, four paces deep, ten paces from the top.
      Item, three billets Or, each four paces broad and six paces deep: the first four paces from the dexter edge and two paces from the top; the next sixteen paces from the dexter edge and two paces from the top; the next ten paces from the dexter edge and sixteen paces from the top.
      Item, a cloth of honour Parchment, cut to measure from the top down: no paces a side for sixteen rows, then one pace a side for three rows, then two paces a side for two rows, then three paces a side for one row, then four paces a side for one row, then five paces a side for one row, then six paces a side for one row, then eight paces a side for one row, then ten paces a side for one row.
    So it is blazoned, and let none bear the like on pain of ridicule. God save the King!

    """,
}

pub const lozenges = Drawing {
  picture: """
    aaaaaaaaaaaaaaaaaaaaaaaaaaaaaaaa
    aaaaaaaaaaaaaaaaaaaaaaaaaaaaaaaa
    aaaaaaacaaaaaaaaaaaaaaaacaaaaaaa
    aaaaaacccaaaaaaaaaaaaaacccaaaaaa
    aaaaacccccaaaaaaaaaaaacccccaaaaa
    aaaacccccccaaaaaaaaaacccccccaaaa
    aaacccccccccaaaaaaaacccccccccaaa
    aaaacccccccaaaaaaaaaacccccccaaaa
    aaaaacccccaaaaaaaaaaaacccccaaaaa
    aaaaaacccaaaaaaaaaaaaaacccaaaaaa
    aaaaaaacaaaaaaaaaaaaaaaacaaaaaaa
    aaaaaaaaaaaaaaaaaaaaaaaaaaaaaaaa
    aaaaaaaaaaaaaaaaaaaaaaaaaaaaaaaa
    aaaaaaaaaaaaaaaaaaaaaaaaaaaaaaaa
    aaaaaaaaaaaaaaaaaaaaaaaaaaaaaaaa
    aaaaaaaaaaaaaaaaaaaaaaaaaaaaaaaa
    aaaaaaaaaaaaaaaacaaaaaaaaaaaaaaa
    aaaaaaaaaaaaaaacccaaaaaaaaaaaaaa
    aaaaaaaaaaaaaacccccaaaaaaaaaaaaa
    aaaaaaaaaaaaacccccccaaaaaaaaaaaa
    aaaaaaaaaaaacccccccccaaaaaaaaaaa
    aaaaaaaaaaacccccccccccaaaaaaaaaa
    aaaaaaaaaacccccccccccccaaaaaaaaa
    aaaaaaaaaaacccccccccccaaaaaaaaaa
    aaaaaaaaaaaacccccccccaaaaaaaaaaa
    aaaaaaaaaaaaacccccccaaaaaaaaaaaa
    aaaaaaaaaaaaaacccccaaaaaaaaaaaaa
    aaaaaaaaaaaaaaacccaaaaaaaaaaaaaa
    aaaaaaaaaaaaaaaacaaaaaaaaaaaaaaa
    aaaaaaaaaaaaaaaaaaaaaaaaaaaaaaaa
    aaaaaaaaaaaaaaaaaaaaaaaaaaaaaaaa
    aaaaaaaaaaaaaaaaaaaaaaaaaaaaaaaa

    """,
  speech: """
    Oyez! Oyez! Oyez! Behold these arms, thirty-two paces broad and thirty-two paces tall, lawfully borne in four coats of paint!
      Imprimis, a field Argent, in token of a conscience as yet unused.
      Item, two lozenges Bleu Celeste, each nine paces broad: the first three paces from the dexter edge and two paces from the top; the next twenty paces from the dexter edge and two paces from the top.
      Item, a lozenge Bleu Celeste of great price, thirteen paces broad, ten paces from the dexter edge and sixteen paces from the top.
    So it is blazoned, and let none bear the like on pain of ridicule. God save the King!

    """,
}
